import /src/fixtures { plan_of }
import /src/model

fn Plan.move_to(edit self, name: Str) -> SectionId? { @move_pin(fixtures.section(@term, name)) }

test "a moved pin becomes the latest choice, and the others keep their order" {
  job = "Job, Fri, 13:00-17:00"
  var plan = plan_of(["CHEM101", "CHEM101 B3", job, "CHEM101 L2", "CS105", "CS105 B1"])
  expect plan.move_to("CHEM101 B4") == fixtures.section(plan.term, "CHEM101 B3")
  expect plan == plan_of(["CHEM101", job, "CHEM101 L2", "CS105", "CS105 B1", "CHEM101 B4"])
}

test "a pin only moves to another section of its own course and kind" {
  before = plan_of(["CHEM101", "CS105", "CHEM101 B1"])
  var plan = copy before
  expect plan.move_to(each("CHEM101 B1", "CHEM101 L2", "CS105 B1")) is none and plan == before
}

test "a pin doesn't move to a section that something else shuts out too" {
  others: List<Str> = each(
    ["CHEM101 L1"],
    ["CS105", "CS105 B3"],
    ["Job, Wed, 13:00-17:00"],
    // With these there's no timetable before the move either.
    ["Job, Mon Wed, 13:00-17:00"],
    ["GEOL120"],
  )
  before = plan_of(["CHEM101", "CHEM101 B1"] + others)
  var plan = copy before
  expect plan.move_to("CHEM101 B3") is none and plan == before
}

test "a pin moves just where the model has a timetable for it" (seed: u32) {
  before = each(fixtures.campus_plan(seed, courses: 4), fixtures.busy_plan(seed))
  for id: SectionId, _ in before.term.sections {
    var plan = copy before
    moved = model.after_move(plan.term, plan.choices, id)
    expect (plan.move_pin(id) is none) == (moved is none)
    if moved is some(choices) {
      timetables = model.timetables(plan.term, choices)
      expect plan.choices == choices
      expect Set.of(plan.offered) == Set.of(timetables.flat_map(timetable => timetable))
    } else {
      expect plan == before
    }
  }
}
