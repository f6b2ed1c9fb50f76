import random
import ./campus
import ./fixtures { plan_of }
import ./model

fn Plan.offers(self, name: Str) -> Bool { @offered.has(fixtures.section(@term, name)) }

test "a pin narrows other courses, and unpinning it opens them again" {
  var plan = plan_of(["CHEM101", "MATH101"])
  expect plan.offers("MATH101 L1") and plan.offers("CHEM101 B3")

  // This lab is tied to the lecture at 09:00.
  lab = fixtures.section(plan.term, "CHEM101 B1")
  expect plan.pin(lab)
  expect not plan.offers("MATH101 L1") and not plan.offers("CHEM101 B3")
  expect not plan.pin(fixtures.section(plan.term, "MATH101 L1"))

  plan.withdraw(:pin(lab))
  expect plan.offers("MATH101 L1") and plan.offers("CHEM101 B3")
}

fn Plan.move_to(edit self, name: Str) -> SectionId? { @move_pin(fixtures.section(@term, name)) }

test "a moved pin becomes the latest choice, and the others keep their order" {
  job = "Job, Fri, 13:00-17:00"
  var plan = plan_of(["CHEM101", "CHEM101 B3", job, "CHEM101 L2", "CS105", "CS105 B1"])
  expect plan.move_to("CHEM101 B4") == fixtures.section(plan.term, "CHEM101 B3")
  expect plan == plan_of(["CHEM101", job, "CHEM101 L2", "CS105", "CS105 B1", "CHEM101 B4"])
}

test "a pin only moves to another section of its own course and kind" {
  before = plan_of(["CHEM101", "CS105", "CHEM101 B1"])
  var plan = copy before
  expect plan.move_to(each("CHEM101 B1", "CHEM101 L2", "CS105 B1")) is none and plan == before
}

test "a pin doesn't move to a section that something else shuts out too" {
  others: List<Str> = each(
    ["CHEM101 L1"],
    ["CS105", "CS105 B3"],
    ["Job, Wed, 13:00-17:00"],
    // With these there's no timetable before the move either.
    ["Job, Mon Wed, 13:00-17:00"],
    ["GEOL120"],
  )
  before = plan_of(["CHEM101", "CHEM101 B1"] + others)
  var plan = copy before
  expect plan.move_to("CHEM101 B3") is none and plan == before
}

test "a pin moves just where the model has a timetable for it" (seed: u32) {
  before = each(fixtures.campus_plan(seed, courses: 4), fixtures.busy_plan(seed))
  for id: SectionId, _ in before.term.sections {
    var plan = copy before
    moved = model.after_move(plan.term, plan.choices, id)
    expect (plan.move_pin(id) is none) == (moved is none)
    if moved is some(choices) {
      timetables = model.timetables(plan.term, choices)
      expect plan.choices == choices
      expect Set.of(plan.offered) == Set.of(timetables.flat_map(timetable => timetable))
    } else {
      expect plan == before
    }
  }
}

test "a seventh course is refused until another is dropped, which takes its pins with it" {
  var plan = plan_of(["BIO110", "BIO110 B1", "CHEM101", "CS105", "ECON100", "HIST130", "MATH101"])
  seventh = CourseId.at(plan.term.courses, 8)
  expect not plan.pick(seventh) and plan.courses().size == 6
  plan.withdraw(plan.choices[0])
  expect plan.pick(seventh) and plan.choices.size == 6
}

test "a thirteenth busy time is refused, and those that are alike are removed one at a time" {
  var plan = plan_of(["MATH101"])
  job = busy.read(plan.term, "Job, Tue, 09:00-12:00")
  for _ in 0..12 { expect plan.add_busy_time(job) }
  expect not plan.add_busy_time(job) and plan.busy_times().size == 12
  for left in reverse 0..12 {
    expect not plan.offers("MATH101 L3")
    plan.withdraw(:busy(plan.busy_times()[left / 2]))
    expect plan.busy_times().size == left
  }

  expect plan.offers("MATH101 L3")
}

test "a changed busy time keeps its place, and stays apart from one that it's made like" {
  var plan = plan_of(["A, Mon, 9:00-10:00", "MATH101", "B, Tue, 9:00-10:00", "C, Sun, 01:00-02:00"])
  plan.change_busy_time(plan.busy_times()[0], plan.busy_times()[2])
  expect plan.busy_times().map(time => copy time.name) == ["C", "B", "C"]
  expect plan.offers("MATH101 L1") and not plan.offers("MATH101 L3")
  plan.withdraw(plan.choices[0])
  expect plan.busy_times().map(time => copy time.name) == ["B", "C"]
}

type Step = pick(u8) | pin(u8) | withdraw(u8) | add_busy_time | change_busy_time

test "offers and the finished timetable agree with the model" (seed: u32, steps: List<Step>) {
  term = fixtures.random_term(seed)
  var plan = Plan.new(Frozen.of(term)), rng = random.new(seed)
  for step in steps.first_items(20) {
    match step {
      :pick(n) => _ = plan.pick(CourseId.at(term.courses, n % term.courses.size))
      :pin(n) => _ = plan.pin(SectionId.at(term.sections, n % term.sections.size))
      :withdraw(n) => if plan.choices.get(n % 4) is some(choice) { plan.withdraw(choice) }
      :add_busy_time => _ = plan.add_busy_time(campus.draw_busy_time(edit rng, term, "Job"))
      :change_busy_time => if rng.choice(plan.busy_times()) is some(earlier) {
        plan.change_busy_time(earlier, campus.draw_busy_time(edit rng, term, "Care"))
      }
    }

    timetables = model.timetables(term, plan.choices)
    expect Set.of(plan.offered) == Set.of(timetables.flat_map(timetable => timetable))
    is_finished = timetables.size == 1 and not plan.courses().is_empty()
    expect plan.finished().map(found => found.sorted())
      == if is_finished { some(timetables[0].sorted()) } else { none }
  }
}

// Names each blocker, followed by the choices that it's in the way along with.
fn Plan.expect_blamed(self, found: [Blocker], names: [List<Str>]) {
  expect found.map(blocker => [blocker.choice] + blocker.along_with)
    == names.map(cause => fixtures.choices_of(@term, cause))
}

test "a pin is blamed for what it shuts out through a third section" {
  plan = plan_of(["BIO110", "BIO110 B1", "CHEM101", "CHEM101 B1", "MATH101"])
  found = plan.blockers_of(fixtures.section(plan.term, "MATH101 L1"))
  plan.expect_blamed(found, [["CHEM101 B1", "CHEM101"]])
}

test "each pin that's in the way by itself is blamed" {
  plan = plan_of(["CHEM101", "CHEM101 L1", "MATH101", "MATH101 L2"])
  found = plan.blockers_of(fixtures.section(plan.term, "MATH101 L1"))
  plan.expect_blamed(found, [["CHEM101 L1"], ["MATH101 L2"]])
}

test "a course is blamed when no pin of it would help, and a pin when one would" {
  plan = plan_of(["MATH101", "MUS115"])
  plan.expect_blamed(plan.blockers_of(fixtures.section(plan.term, "MATH101 L2")), [["MUS115"]])
  plan.expect_blamed(plan.blockers(), [])

  stuck = plan_of(["MATH101", "MATH101 L2", "MUS115", "CS105", "GEOL120"])
  stuck.expect_blamed(stuck.blockers(), [["GEOL120", "MUS115"], ["MATH101 L2", "MUS115"]])
}

test "a busy time is only blamed if no pin or other course would help, and then the later one" {
  (tuesday, wednesday) = ("Job, Tue, 14:00-15:00", "Care, Wed, 14:00-15:00")

  // PHYS101 L1 needs a lab on Tuesday or Wednesday.
  (first, second) = each((tuesday, wednesday), (wednesday, tuesday))
  plan = plan_of([first, second, "PHYS101"])
  lecture = fixtures.section(plan.term, "PHYS101 L1")
  plan.expect_blamed(plan.blockers_of(lecture), [[second, "PHYS101", first]])

  pinned = plan_of(["PHYS101", "CS105", "CS105 B3", tuesday])
  pinned.expect_blamed(pinned.blockers_of(lecture), [["CS105 B3", "PHYS101", tuesday]])
}

test "with no timetable, a course is dropped before a busy time that came after it" {
  job = "Job, Mon, 10:00-11:00"
  plan = plan_of(["MUS115", job])
  plan.expect_blamed(plan.blockers(), [["MUS115", job]])
}

test "withdrawing the blockers brings a section back" (seed: u32, pins: List<u8>) {
  plan = each(fixtures.random_plan(seed, pins), fixtures.busy_plan(seed))
  term = plan.term
  for id: SectionId, section in term.sections {
    found = plan.blockers_of(id)
    expect found.is_empty() == plan.offered.has(id)

    var relaxed = copy plan
    for blocker in found { relaxed.withdraw(blocker.choice) }
    is_hopeless = model.timetables(term, [:course(section.course), :pin(id)]).is_empty()
    expect relaxed.offered.has(id) == not is_hopeless

    busy_times = plan.choices.filter(choice => choice is :busy(_))
    if model.allows(term, busy_times + [Choice.course(section.course), Choice.pin(id)]) {
      expect relaxed.busy_times() == plan.busy_times()
    }
  }
}
