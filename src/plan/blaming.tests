import /src/fixtures { plan_of }
import /src/model

// Names each blocker, followed by the choices that it's in the way along with.
fn Plan.expect_blamed(self, found: [Blocker], names: [List<Str>]) {
  expect found.map(blocker => [blocker.choice] + blocker.along_with)
    == names.map(cause => fixtures.choices_of(@term, cause))
}

test "a pin is blamed for what it shuts out through a third section" {
  plan = plan_of(["BIO110", "BIO110 B1", "CHEM101", "CHEM101 B1", "MATH101"])
  found = plan.blockers_of(fixtures.section(plan.term, "MATH101 L1"))
  plan.expect_blamed(found, [["CHEM101 B1", "CHEM101"]])
}

test "each pin that's in the way by itself is blamed" {
  plan = plan_of(["CHEM101", "CHEM101 L1", "MATH101", "MATH101 L2"])
  found = plan.blockers_of(fixtures.section(plan.term, "MATH101 L1"))
  plan.expect_blamed(found, [["CHEM101 L1"], ["MATH101 L2"]])
}

test "a course is blamed when no pin of it would help, and a pin when one would" {
  plan = plan_of(["MATH101", "MUS115"])
  plan.expect_blamed(plan.blockers_of(fixtures.section(plan.term, "MATH101 L2")), [["MUS115"]])
  plan.expect_blamed(plan.blockers(), [])

  stuck = plan_of(["MATH101", "MATH101 L2", "MUS115", "CS105", "GEOL120"])
  stuck.expect_blamed(stuck.blockers(), [["GEOL120", "MUS115"], ["MATH101 L2", "MUS115"]])
}

test "a busy time is only blamed if no pin or other course would help, and then the later one" {
  (tuesday, wednesday) = ("Job, Tue, 14:00-15:00", "Care, Wed, 14:00-15:00")

  // PHYS101 L1 needs a lab on Tuesday or Wednesday.
  (first, second) = each((tuesday, wednesday), (wednesday, tuesday))
  plan = plan_of([first, second, "PHYS101"])
  lecture = fixtures.section(plan.term, "PHYS101 L1")
  plan.expect_blamed(plan.blockers_of(lecture), [[second, "PHYS101", first]])

  pinned = plan_of(["PHYS101", "CS105", "CS105 B3", tuesday])
  pinned.expect_blamed(pinned.blockers_of(lecture), [["CS105 B3", "PHYS101", tuesday]])
}

test "with no timetable, a course is dropped before a busy time that came after it" {
  job = "Job, Mon, 10:00-11:00"
  plan = plan_of(["MUS115", job])
  plan.expect_blamed(plan.blockers(), [["MUS115", job]])
}

test "withdrawing the blockers brings a section back" (seed: u32, pins: List<u8>) {
  plan = each(fixtures.random_plan(seed, pins), fixtures.busy_plan(seed))
  term = plan.term
  for id: SectionId, section in term.sections {
    found = plan.blockers_of(id)
    expect found.is_empty() == plan.offered.has(id)

    var relaxed = copy plan
    for blocker in found { relaxed.withdraw(blocker.choice) }
    is_hopeless = model.timetables(term, [:course(section.course), :pin(id)]).is_empty()
    expect relaxed.offered.has(id) == not is_hopeless

    busy_times = plan.choices.filter(choice => choice is :busy(_))
    if model.allows(term, busy_times + [Choice.course(section.course), Choice.pin(id)]) {
      expect relaxed.busy_times() == plan.busy_times()
    }
  }
}
