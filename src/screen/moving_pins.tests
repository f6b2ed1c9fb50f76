// Moving a pin to another lecture or lab of its course.
import /src/fixtures
import /src/model
import /src/plan { sections_of }
import ./desk { Desk, adding_chem_and_math, has_row, left, wide }

test "Enter on another lab moves the pin, and the counts and the grid follow" {
  var desk = Desk.new()
  _ = desk.press(adding_chem_and_math)
  pinned = desk.enter_on("CHEM101 B1")
  expect pinned.contains(": 2 complete timetables") and pinned.contains("09▌CHEM101")
  selected = desk.select("CHEM101 B3")
  expect has_row(selected, "× lab B3 We 14:00 shut out")
  expect selected.contains("To get it back, unpin CHEM101 lab B1.")

  screen = desk.press("\r")
  expect screen.contains(": 3 complete timetables") and desk.selected().contains("● lab B3")
  expect has_row(screen, "● lab B3 We 14:00 3") and has_row(screen, "× lab B1 Mo 14:00 shut out")
  expect has_row(screen, "Moved the pin from CHEM101 lab B1 to B3.")
  expect has_row(screen, "11▌CHEM101 . ▌CHEM101 . ▌CHEM101") and not screen.contains("09▌CHEM101")

  expect desk.press("u").contains(": 2 complete timetables")
  expect desk.has_choices(["CHEM101", "MATH101", "CHEM101 B1"])
  expect desk.press("u").contains(": 10 complete timetables")
}

fn has_key_help(screen: Str, enter: Str) -> Bool {
  has_row(screen, "a add b busy enter {enter} escape back p print u undo n next student q quit")
}

test "a lecture's pin moves too, and the key help says what Enter would do" {
  var desk = Desk.new()
  _ = desk.press(adding_chem_and_math)
  expect has_key_help(desk.select("MATH101 L1"), "pin")
  expect desk.press("\r").contains(": 2 complete timetables")
  expect has_key_help(desk.select("MATH101 L3"), "move")
  screen = desk.press("\r")
  expect screen.contains(": 4 complete timetables") and has_key_help(screen, "unpin")
  expect has_row(screen, "Moved the pin from MATH101 lecture L1 to L3.")

  chem = desk.press(left)
  for lab in ["B1 Mo", "B2 Tu", "B3 We", "B4 Th"] { expect has_row(chem, "lab {lab} 14:00 1") }
  expect desk.enter_on("MATH101 L3").contains(": 10 complete timetables")
  expect desk.has_choices(["CHEM101", "MATH101"])
}

test "a finished timetable is still finished after a move, and its page follows" {
  var desk = Desk.new()
  _ = desk.press(adding_chem_and_math)
  for name in ["CHEM101 L2", "CHEM101 B3"] { _ = desk.enter_on(name) }
  expect desk.enter_on("MATH101 L1").contains("The timetable is finished")
  expect desk.enter_on("CHEM101 B4").contains("The timetable is finished")
  expect desk.has_choices(["CHEM101", "MATH101", "CHEM101 L2", "MATH101 L1", "CHEM101 B4"])
  _ = desk.press("p")
  expect desk.app.page is some(page) and page.contains("lab B4") and not page.contains("B3")
}

test "a pin that a busy time hits can be moved out of its way" {
  job = "Job, Mon, 13:00-17:00"
  var desk = Desk.new(size: wide)
  _ = desk.press(adding_chem_and_math)
  _ = desk.enter_on("CHEM101 B1")
  screen = desk.add_busy_time(job)
  expect screen.contains("There's no timetable")
  expect screen.contains("To get a timetable, unpin CHEM101 lab B1.")
  expect desk.select("CHEM101 B1").contains("To get it back, remove Job (Mon 13:00-17:00).")
  expect desk.enter_on("CHEM101 B2").contains(": 2 complete timetables")
  expect desk.has_choices(["CHEM101", "MATH101", job, "CHEM101 B2"])
}

test "a moved pin is blamed as the later one, until the move is undone" {
  var desk = Desk.new(size: wide)
  _ = desk.press("aphys\rabio\racs105\r")
  _ = desk.enter_on("BIO110 B3")
  expect desk.enter_on("CS105 B3").contains(": 6 complete timetables")
  expect desk.enter_on("BIO110 B2").contains(": 3 complete timetables")
  screen = desk.select("PHYS101 L1")
  expect screen.contains("Shut out by pinning BIO110 lab B2 and CS105 lab B3")
  expect screen.contains("To get it back, unpin BIO110 lab B2.")
  _ = desk.press("u")
  expect desk.has_choices(["PHYS101", "BIO110", "CS105", "BIO110 B3", "CS105 B3"])
}

test "a move that would leave no timetable isn't offered, and leaves nothing to undo" {
  var desk = Desk.new()
  _ = desk.press(adding_chem_and_math)
  for name in ["CHEM101 L1", "CHEM101 B1"] { _ = desk.enter_on(name) }
  expect has_key_help(desk.select(each("CHEM101 B3", "CHEM101 L2")), "pin")
  before = desk.state()
  expect desk.press("\r").contains("is shut out, so it can't be pinned.") and desk.state() == before
}

test "the help says move just where Enter makes the model's move, which u undoes" (seed: u32) {
  before = each(fixtures.campus_plan(seed, courses: 4), fixtures.busy_plan(seed))
  var desk = Desk.new(tally: :pending)
  desk.app.plan = before
  for row, course in before.courses() {
    sections = sections_of(before.term, :course(course))
    if not sections.any(id => before.is_pinned(id)) { continue }
    for id in sections {
      (desk.app.row, desk.app.section) = (row, id)
      moved = model.after_move(before.term, before.choices, id)
      expect has_key_help(desk.press(""), "move") == (moved is not none)
      expect desk.press("\r").contains("Moved the pin") == (moved is not none)
      if moved is some(choices) { expect desk.state() == (choices, 1, row, id) }
      _ = desk.press("u")
      expect desk.app.plan == before
    }
  }
}
