// The search for a course to add.
import /src/app { App }
import /src/fixtures
import /src/search { Choice }
import /src/term { CourseId }
import ./desk { Desk, adding_six, down, escape, has_row, home, left, printable, right }

test "courses are found by code or title, and typing doesn't set off shortcuts" {
  var desk = Desk.new()
  expect desk.press("").contains("Press a to add a course.")
  expect desk.press("aqund\r").contains("No course matches.")
  screen = desk.press("{escape}achem\rai calculus\ra{down}{down}\raCHEM101\r")
  expect desk.has_choices(["CHEM101", "MATH101", "CS105"]) and not desk.session.has_quit()
  expect screen.contains("Courses (3 of 6)") and screen.contains("can be taken together")
}

test "a whole code comes before the courses that only contain it" {
  term = fixtures.term_of("AB10,lab,1,Mon,9:00,9:50,1,Near,\nB1,lab,1,Mon,9:00,9:50,1,Near,")
  expect App.new(term).courses_matching(" b1").map(id => Int(id)) == [1, 0]
}

test "a course is found however its accents and spaces are typed" {
  term = fixtures.term_of("ÉCO 10,lab,1,Mon,9:00,9:50,1,Near,\nÉCO 1,lab,1,Mon,9:00,9:50,1,Near,")
  query = each("éco 1", "E\u{301}CO 1", "ÉCO\u{a0}1", "ÉCO  1")
  expect App.new(term).courses_matching(query).map(id => Int(id)) == [1, 0]
}

test "a course that's added from an open one is selected in the list, and the pins are kept" {
  var desk = Desk.new()
  expect desk.press("achem\ramath\r\r\r").contains("a add")
  screen = desk.press("aecon\r")
  expect desk.has_choices(["CHEM101", "MATH101", "MATH101 L1", "ECON100"])
  expect screen.contains("Courses (3 of 6)") and screen.contains(": 4 complete timetables")
  expect desk.selected().contains("ECON100")
}

test "Esc goes back from the search to the course that was open" {
  var desk = Desk.new()
  before = desk.press("amus\r\r")
  expect desk.press("aphys").contains("PHYS101  Mechanics") and desk.app.page is none
  expect desk.press(escape) == before and desk.has_choices(["MUS115"])
  expect desk.selected().contains("lec L1")
}

test "a seventh course is refused, in a search that stays open and leaves nothing to undo" {
  var desk = Desk.new()
  before = desk.press(adding_six)
  expect before.contains("Courses (6 of 6)") and before.contains(": 248 complete timetables")
  for keys in ["a", "modern", "\r", "q"] {
    screen = desk.press(keys)
    expect screen.contains("Add a course") and screen.contains("up to 6 courses, so drop one first")
  }

  expect desk.press(escape) == before and not desk.session.has_quit()
  expect desk.press("u").contains(": 289 complete timetables")
  expect desk.has_choices(["CHEM101", "MATH101", "BIO110", "CS105", "ECON100"])
  expect not desk.press("a").contains("drop one first")
}

test "wherever a is pressed, at any size, what follows only types until Esc goes back" (
  size: (u8, u8),
  courses: u8,
  picks: List<u8>,
  letters: List<u8>,
) {
  var desk = Desk.new(size: (size.0 % 130, size.1 % 50), tally: :pending)
  desk.wander(courses, picks)
  before = desk.state()
  typed = printable(letters) + "pundqa"
  _ = desk.press("a{typed}")
  expect desk.app.catalog?.query == typed

  // No course has that name, so neither Enter nor a key that moves can leave the search.
  _ = desk.press("\r\t{down}{left}{right}pundqa")
  expect desk.app.catalog?.query == "{typed}pundqa"
  _ = desk.press(escape)
  expect desk.app.catalog is none and desk.state() == before
  expect desk.app.page is none and not desk.session.has_quit()
}

test "wherever a course is chosen, it's selected in the list, unless it would be a seventh" (
  courses: u8,
  picks: List<u8>,
  chosen: u8,
) {
  var desk = Desk.new(tally: :pending)
  desk.wander(courses, picks)
  (before, picked) = (desk.state(), desk.app.plan.courses())
  id = CourseId.at(desk.app.plan.term.courses, chosen % desk.app.plan.term.courses.size)
  code = desk.app.plan.term.courses[id].code
  screen = desk.press("a{code}\r")
  expect desk.app.page is none and not desk.session.has_quit()
  if picked.size == 6 and not picked.has(id) {
    expect desk.state() == before and screen.contains("drop one first")
    expect desk.app.catalog?.query == code
    return
  }

  added: List<Choice> = if picked.has(id) { [] } else { [:course(id)] }
  expect desk.app.plan.choices == before.0 + added
    and desk.app.history.size == before.1 + added.size
  expect desk.app.catalog is none and screen.contains("Courses (")
  expect desk.selected().contains(code)

  // The list has the keys again.
  _ = desk.press(home)
  expect desk.app.row == 0
}

test "the search ticks the courses that are picked, and Enter adds the selected one" {
  var desk = Desk.new()
  screen = desk.press("achem\ra101")
  expect has_row(screen, "✓ CHEM101 General Chemistry") and screen.count("✓") == 1
  expect has_row(screen, "MATH101 Calculus I") and has_row(screen, "PHYS101 Mechanics")
  expect desk.press("{down}\r").contains(": 10 complete timetables")
  expect desk.has_choices(["CHEM101", "MATH101"])
}
