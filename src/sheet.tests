import random
import ./campus
import ./model
import ./office
import ./term { Meeting, Term }
import ./words
import ./fixtures { plan_of }

expect for_plan(plan_of([])) is none
expect for_plan(plan_of(["CHEM101", "CHEM101 L1"])) is none
expect for_plan(plan_of(["GEOL120", "MUS115"])) is none
expect for_plan(plan_of(["Job, Tue, 13:00-17:00"])) is none

test "the page has the week, and every class of every section, pinned or not" {
  page = for_plan(plan_of(["CHEM101", "CHEM101 B3", "HIST130"])) else panic("it's finished")
  expect page.count("|CHEM101") == 4 and page.count("|HIST130") == 2
  expect page.lines().all(line => line.size <= 80)
  expect page.ends_with("""
    CHEM101  General Chemistry
      lecture L2  Mon Wed Fri 11:00-11:50, Curie 101, weeks 1-12
      lab B3      Wed 14:00-16:50, Curie Lab A, weeks 1, 3, 5, 7, 9, 11

    HIST130  The Modern World
      lecture L1  Tue 09:00-10:50, Main Hall 12, weeks 1-6
      lecture L1  Fri 13:00-13:50, Main Hall 14, weeks 1-12

    """)
}

test "the page lists every busy time in full, after the courses" {
  plan = plan_of([
    "Job, Sat Tue, 13:00-17:00, 1-3 8, turing",
    "MUS115",
    "Looking after Jo, Sun, 0:00-24:00",
  ])
  page = for_plan(plan) else panic("it's finished")
  expect page.count("#Job") == 1 and not page.contains("#Looking")
  expect page.ends_with("""
    MUS115  Music Theory
      lecture L1  Mon Wed 10:00-10:50, Main Hall Recital Room, weeks 1-12

    Busy times
      Job               Tue Sat 13:00-17:00, Turing, weeks 1-3, 8
      Looking after Jo  Sun 00:00-24:00, every week

    """)
}

// Reads the list below the grid, and returns a line for each class, with all that's said of it.
fn classes_listed(list: Str) -> List<Text> {
  var classes = List<Text>()
  for paragraph in list.split_text("\n\n") {
    lines = paragraph.lines()
    for line in lines[1..] {
      (when, some(rest)) = line.cut(',') else panic("there's no place in {line}")
      [kind, name, ..] = when.words().list() else panic("there's no section in {line}")
      times = when.words().list()[2..]
      for day in times[..times.size - 1] {
        classes.push("{lines[0]}: {kind} {name} {day} {times[times.size - 1]},{rest}")
      }
    }
  }

  classes.sorted()
}

fn classes_of(term: Term, timetable: [SectionId]) -> List<Text> {
  timetable
    .flat_map(id => {
      section = term.sections[id]
      course = term.courses[section.course]
      section.meetings.map(class => {
        when = "{section.kind.name} {section.name} {words.day(class)} {words.span(class)}"
        place = "{term.buildings[class.building]} {class.room.name}"
        weeks = words.week_list(class.weeks) else panic("a class has a week")
        "{course.code}  {course.title}: {when}, {place.trim()}, {weeks}"
      })
    })
    .sorted()
}

// Each class is drawn once, under its day, and starts in the row that has its time.
fn expect_drawn(week: Str, term: Term, timetable: [SectionId]) {
  rows = week.lines().map(line => line.char_list())
  labels = week.lines()[0].words().list()
  width = 75 / labels.size

  // These terms' classes are between 9:00 and 23:00, so a row is 20 or 30 minutes.
  rows_per_hour =
    1 + (rows[2..].find_where(row => row.first() == '1') else panic("there's no 10:00"))
  var undrawn = timetable.flat_map(id => {
    code = term.courses[term.sections[id].course].code
    by_time = term.sections[id].meetings.group_by(class => (class.day, class.start, class.end))
    by_time.values().map(same => {
      class = same[0]
      "{words.day(class)} row {(class.start - 9 * 60) * rows_per_hour / 60} {code}"
    })
  })

  for row, cells in rows {
    for column, cell in cells {
      if cell != '|' or cells.get(column + 1) != 'C' { continue }

      // A narrow lane has room for just the start of the code.
      code = Text.from_chars(cells[column + 1..].first_items(3)).cut('|').0.trim_end()
      drawn = "{labels[(column - 2) / width]} row {row - 1} {code}"
      undrawn.remove(
        undrawn.find_where(class => class.starts_with(drawn)) else panic("{drawn} is wrong")
      )
    }
  }

  expect undrawn == []
}

// The plan is made from the term's files, and the model has the term that they were written from.
test "the page is printed once one timetable is left, and has just its classes" (
  seed: u32,
  fewer: u8,
) {
  term = campus.draw(seed, courses: 6 - fewer % 6)
  var plan = fixtures.plan_of_every_course(office.through_files(term, seed))
  var rng = random.new(seed), left = model.timetables(term, fixtures.every_course(term))
  while left.size > 1 {
    expect for_plan(plan) is none
    pinned = campus.one_of(edit rng, campus.one_of(edit rng, left))
    :pin(loaded) = words.pin_named(plan.term, words.name(term, pinned)) else panic("it's a pin")
    expect plan.pin(loaded)
    left.retain(timetable => timetable.has(pinned))
  }

  [timetable] = left else {
    expect for_plan(plan) is none
    return
  }

  page = for_plan(plan) else panic("it's finished")
  (week, some(list)) = words.between(page, "WEEKLY TIMETABLE\n\n", "").cut_text("\n\nCo")
    else panic("it lists no course")
  expect classes_listed("Co{list}") == classes_of(term, timetable)
  expect_drawn(week, term, timetable)
}

test "a page with busy times has a timetable that keeps them free, and lists them in order" (
  seed: u32,
) {
  var plan = fixtures.busy_plan(seed), rng = random.new(seed)
  for blocker in plan.blockers() { plan.withdraw(blocker.choice) }
  if plan.courses().is_empty() {
    expect for_plan(plan) is none
    return
  }

  while plan.finished() is none { expect plan.pin(campus.one_of(edit rng, plan.offered)) }
  [timetable] = model.timetables(plan.term, plan.choices) else panic("just one is left")
  page = for_plan(plan) else panic("it's finished")
  (rest, some(busy_list)) = page.cut_text("\nBusy times\n") else panic("it lists no busy time")
  (_, some(list)) = rest.cut_text("\n\nC") else panic("it lists no course")

  // Some of these terms' courses have no title.
  expect classes_listed("C{list}")
    == classes_of(plan.term, timetable).map(it => it.replace("  :", ":"))
  expect busy_list.lines().map(line => copy line)
    == plan.busy_times().map(time => "  {time.name}  {words.busy_in_full(plan.term, time)}")
}
