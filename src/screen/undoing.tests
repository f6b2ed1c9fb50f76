// What `u` takes back, and what leaves it nothing to undo.
import /src/app
import ./desk { Desk, adding_chem_and_math, down, escape, has_row, home, wide }

test "undo takes back a pin, and closes a course that it takes away" {
  var desk = Desk.new()
  expect desk.press("amath\rachem\r\r\ru").contains("lab B4")
  expect desk.press("u").contains("Courses (1 of 6)") and desk.has_choices(["MATH101"])
}

test "a dropped course comes back in its row, with its pin" {
  var desk = Desk.new()
  _ = desk.press(adding_chem_and_math)
  _ = desk.enter_on("CHEM101 B1")
  dropped = desk.press("{escape}d")
  expect has_row(dropped, "Dropped CHEM101.") and dropped.contains(": 3 complete timetables")

  screen = desk.press("u")
  expect screen.contains(": 2 complete timetables")
  expect has_row(screen.lines()[2], "CHEM101 General Chemistry B1")
  expect desk.has_choices(["CHEM101", "MATH101", "CHEM101 B1"])
}

test "each move is one step to undo" {
  var desk = Desk.new()
  _ = desk.press(adding_chem_and_math)
  for (lab, total) in [("B1", 2), ("B3", 3), ("B4", 3), ("B1", 2)] {
    expect desk.enter_on("CHEM101 {lab}").contains(": {total} complete timetables")
  }

  for lab in ["B4", "B3", "B1"] {
    _ = desk.press("u")
    expect desk.has_choices(["CHEM101", "MATH101", "CHEM101 {lab}"])
  }
}

test "a busy time is reopened as it was typed, and each change is one step to undo" {
  var desk = Desk.new(size: wide)
  _ = desk.press(adding_chem_and_math)
  expect desk.add_busy_time("Job, Mon Tue, 13:00-17:00").contains(": 6 complete timetables")
  _ = desk.press("{home}\r{down}{down}")
  for name in ["lec L1", "lab B1", "lab B2"] {
    expect desk.press(down).contains("To get it back, remove Job (Mon Tue 13:00-17:00).")
    expect desk.selected().contains("× {name}")
  }

  expect desk.press("{escape}{down}{down}").contains("enter change  d remove")
  expect desk.press("\r").contains("Job, Mon Tue, 13:00-17:00")
  expect desk.press(", 2 4 6\r").contains(": 10 complete timetables")
  expect desk.press("\r 7\r").contains(": 6 complete timetables")
  expect desk.press("u").contains(": 10 complete timetables")
  expect desk.has_choices(["CHEM101", "MATH101", "Job, Mon Tue, 13:00-17:00, 2 4 6"])
}

test "a change that's refused, canceled or no change leaves nothing to undo" {
  var desk = Desk.new()
  before = desk.add_busy_time("  job,tuesday , 9:00-10:00")
  state = desk.state()
  _ = desk.press("\r")
  expect desk.app.busy_line?.text == "  job,tuesday , 9:00-10:00"
  expect desk.press(each("\r", ", 2{escape}", ", 54\r{escape}")) == before and desk.state() == state
  _ = desk.press("b")
  expect desk.app.busy_line == app.BusyLine {}
}

test "n clears the desk for the next student, and u undoes that too" {
  var desk = Desk.new()
  _ = desk.press("abio\rachem\rn")
  expect desk.has_choices([])
  _ = desk.press("u")
  expect desk.has_choices(["BIO110", "CHEM101"])
  expect desk.press("uuu").contains("nothing to undo") and desk.has_choices([])
}

test "n leaves nothing to undo if there are no choices" {
  var desk = Desk.new()
  expect has_row(desk.press("nu"), "There's nothing to undo.")
  expect has_row(desk.press("amus\rn"), "Ready for the next student.")
  _ = desk.press("nu")
  expect desk.has_choices(["MUS115"])
}
