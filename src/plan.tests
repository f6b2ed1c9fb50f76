import random
import ./campus
import ./fixtures { plan_of }
import ./model

fn Plan.offers(self, name: Str) -> Bool { @offered.has(fixtures.section(@term, name)) }

test "a pin narrows other courses, and unpinning it opens them again" {
  var plan = plan_of(["CHEM101", "MATH101"])
  expect plan.offers("MATH101 L1") and plan.offers("CHEM101 B3")

  // This lab is tied to the lecture at 09:00.
  lab = fixtures.section(plan.term, "CHEM101 B1")
  expect plan.pin(lab)
  expect not plan.offers("MATH101 L1") and not plan.offers("CHEM101 B3")
  expect not plan.pin(fixtures.section(plan.term, "MATH101 L1"))

  plan.withdraw(:pin(lab))
  expect plan.offers("MATH101 L1") and plan.offers("CHEM101 B3")
}

test "a seventh course is refused until another is dropped, which takes its pins with it" {
  var plan = plan_of(["BIO110", "BIO110 B1", "CHEM101", "CS105", "ECON100", "HIST130", "MATH101"])
  seventh = CourseId.at(plan.term.courses, 8)
  expect not plan.pick(seventh) and plan.courses().size == 6
  plan.withdraw(plan.choices[0])
  expect plan.pick(seventh) and plan.choices.size == 6
}

test "a thirteenth busy time is refused, and those that are alike are removed one at a time" {
  var plan = plan_of(["MATH101"])
  job = busy.read(plan.term, "Job, Tue, 09:00-12:00")
  for _ in 0..12 { expect plan.add_busy_time(job) }
  expect not plan.add_busy_time(job) and plan.busy_times().size == 12
  for left in reverse 0..12 {
    expect not plan.offers("MATH101 L3")
    plan.withdraw(:busy(plan.busy_times()[left / 2]))
    expect plan.busy_times().size == left
  }

  expect plan.offers("MATH101 L3")
}

test "a changed busy time keeps its place, and stays apart from one that it's made like" {
  var plan = plan_of(["A, Mon, 9:00-10:00", "MATH101", "B, Tue, 9:00-10:00", "C, Sun, 01:00-02:00"])
  plan.change_busy_time(plan.busy_times()[0], plan.busy_times()[2])
  expect plan.busy_times().map(time => copy time.name) == ["C", "B", "C"]
  expect plan.offers("MATH101 L1") and not plan.offers("MATH101 L3")
  plan.withdraw(plan.choices[0])
  expect plan.busy_times().map(time => copy time.name) == ["B", "C"]
}

type Step = pick(u8) | pin(u8) | withdraw(u8) | add_busy_time | change_busy_time

test "offers and the finished timetable agree with the model" (seed: u32, steps: List<Step>) {
  term = fixtures.random_term(seed)
  var plan = Plan.new(Frozen.of(term)), rng = random.new(seed)
  for step in steps.first_items(20) {
    match step {
      :pick(n) => _ = plan.pick(CourseId.at(term.courses, n % term.courses.size))
      :pin(n) => _ = plan.pin(SectionId.at(term.sections, n % term.sections.size))
      :withdraw(n) => if plan.choices.get(n % 4) is some(choice) { plan.withdraw(choice) }
      :add_busy_time => _ = plan.add_busy_time(campus.draw_busy_time(edit rng, term, "Job"))
      :change_busy_time => if rng.choice(plan.busy_times()) is some(earlier) {
        plan.change_busy_time(earlier, campus.draw_busy_time(edit rng, term, "Care"))
      }
    }

    timetables = model.timetables(term, plan.choices)
    expect Set.of(plan.offered) == Set.of(timetables.flat_map(timetable => timetable))
    is_finished = timetables.size == 1 and not plan.courses().is_empty()
    expect plan.finished().map(found => found.sorted())
      == if is_finished { some(timetables[0].sorted()) } else { none }
  }
}
