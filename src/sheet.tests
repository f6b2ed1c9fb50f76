import ./fixtures { plan_of }

expect for_plan(plan_of([])) is none
expect for_plan(plan_of(["CHEM101", "CHEM101 L1"])) is none
expect for_plan(plan_of(["GEOL120", "MUS115"])) is none

test "the page has the week, and every class of every section, pinned or not" {
  page = for_plan(plan_of(["CHEM101", "CHEM101 B3", "HIST130"])) else panic("it's finished")
  expect page.count("|CHEM101") == 4 and page.count("|HIST130") == 2
  expect page.lines().all(line => line.size <= 80)
  expect page.ends_with("""
    CHEM101  General Chemistry
      lecture L2  Mon Wed Fri 11:00-11:50, Curie 101, weeks 1-12
      lab B3      Wed 14:00-16:50, Curie Lab A, weeks 1, 3, 5, 7, 9, 11

    HIST130  The Modern World
      lecture L1  Tue 09:00-10:50, Main Hall 12, weeks 1-6
      lecture L1  Fri 13:00-13:50, Main Hall 14, weeks 1-12

    """)
}
