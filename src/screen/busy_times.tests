// Typing busy times, and what they do to the offers, the list and the grid.
import /src/fixtures
import /src/search { Choice }
import ./desk {
  Desk, adding_chem_and_math, adding_six, down, escape, has_row, home, left, printable, right, up,
  wide,
}

test "wherever b is pressed, at any size, what follows only types, and adds just a busy time" (
  size: (u8, u8),
  courses: u8,
  picks: List<u8>,
  letters: List<u8>,
  is_entered: Bool,
) {
  var desk = Desk.new(size: (size.0 % 130, size.1 % 50), tally: :pending)
  desk.wander(courses, picks)
  before = desk.state()
  name = printable(letters)
  line = "{name.replace(",", "")}pundqab, Mon Tue, 9:00-17:00"
  _ = desk.press("b\r\t{down}{up}{left}{right}{line}")
  expect desk.app.busy_line?.text == line and desk.state() == before
  _ = desk.press(if is_entered { "\r" } else { escape })
  expect desk.app.busy_line is none and desk.app.catalog is none
  expect desk.app.page is none and not desk.session.has_quit()
  if is_entered {
    time = desk.app.selected_busy_time() else panic("it's selected")
    expect time.line == line and desk.app.section is none
    expect desk.app.plan.choices == before.0 + [Choice.busy(time)]
    expect desk.app.history.size == before.1 + 1

    // The list has the keys again.
    _ = desk.press(home)
    expect desk.app.row == 0
  } else {
    expect desk.state() == before
  }
}

test "a line with a mistake stays open with its reason, and leaves nothing to undo" {
  (line, reason) = each(
    ("Job, Tue", "It needs a name, days and hours."),
    (", Tue, 13:00-17:00", "The name is empty."),
    ("Job, Tus, 13:00-17:00", "not \"Tus\""),
    ("Job, Tue, 22:00-02:00", "end after it starts"),
    ("Job, Tue, 13:00-17:00, 54", "from 0 to 53, not \"54\""),
    ("Job, Tue, 13:00-17:00, , Library", "no building called \"Library\""),
  )
  var desk = Desk.new()
  expect desk.press("b").contains("name, days, start-end, weeks, building")
  screen = desk.press("{line}\r")
  expect screen.contains(reason) and screen.contains(line) and desk.app.busy_line?.text == line
  expect desk.press("{escape}u").contains("nothing to undo") and desk.has_choices([])
}

test "a refused line can be corrected" {
  var desk = Desk.new()
  _ = desk.press("bJob, Tue\r, 13:00-17:00\r")
  expect desk.has_choices(["Job, Tue, 13:00-17:00"]) and desk.app.busy_line is none
}

test "afternoon hours on the 12-hour clock are refused, and the line stays open" {
  (line, advice) = each(
    ("Job, Mon Tue, 1:00-5:00", "1:00 as 13:00 or 01:00"),
    ("Job, Mon, 9:00-5:00", "5:00 as 17:00 or 05:00"),
    ("Gym, Mon, 7:30-9:00", "7:30 as 19:30 or 07:30"),
  )
  var desk = Desk.new()
  expect desk.press("achem\r").contains(": 4 complete timetables")
  before = desk.state()
  expect desk.add_busy_time(line).contains("Use the 24-hour clock: write {advice}.")
  expect desk.app.busy_line?.text == line and desk.state() == before
}

test "other hours are on the 24-hour clock" {
  (line, total) = each(
    ("Job, Mon Tue, 13:00-17:00", 2),
    ("Job, Mon Tue, 01:00-05:00", 4),
    ("Job, Mon, 0:00-0:30", 4),
    ("Care, Mon, 8:00-9:30", 2),
  )
  var desk = Desk.new()
  expect desk.press("achem\rb{line}\r").contains(": {total} complete timetables")
  expect desk.has_choices(["CHEM101", line])
}

test "twelve busy times fit beside six courses, and a thirteenth is refused" {
  var desk = Desk.new()
  before = desk.press(adding_six + "bRest, Sun, 9:00-10:00\r".repeat(12))
  expect before.contains(": 248 complete timetables") and desk.app.plan.choices.size == 18
  state = desk.state()
  expect desk.add_busy_time("Job, Tue, 13:00-17:00")
    .contains("up to 12 busy times, so remove one first")
  expect desk.press("q{escape}") == before and desk.state() == state
  expect not desk.session.has_quit()

  // Changing one isn't adding one.
  expect desk.press("\r, 3\r").contains("Rest: Sun 09:00-10:00, week 3")
}

test "busy times stay below the courses, in the order added, whatever else changes" {
  (job, gym) = ("Job, Sat, 9:00-10:00", "Gym, Sun, 9:00-10:00")
  var desk = Desk.new()
  _ = desk.press("b{job}\ramath\rb{gym}\rachem\r")
  for row in ["CHEM101", "Job", "Gym"] {
    expect desk.selected().contains(row)
    _ = desk.press(down)
  }

  _ = desk.press("{up}\r, 3\r")
  expect desk.has_choices(["{job}, 3", "MATH101", gym, "CHEM101"])
  expect desk.selected().contains("Job")
  expect desk.press("{home}\r{right}{right}{right}").contains("CHEM101  (←→")
  _ = desk.press("{escape}d{home}d")
  expect desk.has_choices(["{job}, 3", gym])
  expect desk.press("d").contains("Removed Job.") and desk.has_choices([gym])
  expect desk.press("d").contains("Press a to add a course.") and desk.has_choices([])
  _ = desk.press("uu")
  expect desk.has_choices(["{job}, 3", gym])
}

test "a busy time narrows the counts, and u brings them back" {
  var desk = Desk.new()
  expect desk.press(adding_six).contains("b busy")
  screen = desk.add_busy_time("Job, Tue, 13:00-17:00")
  expect screen.contains(": 26 complete timetables")
  expect desk.selected().contains("Job  Tue 13:00-17:00")
  expect screen.contains("Job: Tue 13:00-17:00, every week")

  open = desk.open_course(1)
  expect has_row(open, "lec L1 MoWeFr 09:00 21") and has_row(open, "lec L2 MoWeFr 10:00 5")
  expect has_row(open, "lec L3 TuTh 09:00 shut out") and open.contains("b busy")
  expect desk.press("u").contains(": 248 complete timetables")
}

test "a busy time in a building needs its walk, and one in none doesn't" {
  (rest, total) =
    each(("09:00", 10), ("08:55, , turing", 6), ("08:56, , turing", 4), ("08:52, , turing", 10))
  var desk = Desk.new(size: wide)
  _ = desk.press(adding_chem_and_math)
  expect desk.add_busy_time("Gym, Mon, 08:00-{rest}").contains(": {total} complete timetables")
  if total != 6 { return }
  screen = desk.select("CHEM101 L1")
  expect desk.selected().contains("× lec L1")
  expect screen.contains("the walk from Turing to Curie takes 8 minutes")
  expect has_row(desk.press(right), "lec L1 MoWeFr 09:00 2")
}

test "a busy time can be in a building with no classes, if it has all of its walks" {
  var desk = Desk.new(fixtures.example_with(fixtures.library_walks), size: wide)
  _ = desk.press("amus\r")
  expect desk.add_busy_time("Desk, Mon, 11:01-13:00, , Library")
    .contains("The timetable is finished")
  screen = desk.press("ubDesk, Mon, 11:00-13:00, , Library\r")
  expect screen.contains("There's no timetable")
  expect screen.contains("the walk from Main Hall to Library takes 11 minutes")

  too_few_walks = fixtures.library_walks.replace("Library,Darwin,3", "")
  desk = Desk.new(fixtures.example_with(too_few_walks), size: wide)
  expect desk.add_busy_time("Desk, Mon, 11:01-13:00, , Library")
    .contains("between Library and Darwin")
  expect desk.has_choices([])
}

test "a busy time that hits a pin is accepted, and it's the pin that has to go" {
  var desk = Desk.new(size: wide)
  _ = desk.press(adding_chem_and_math)
  _ = desk.enter_on("CHEM101 B1")
  screen = desk.add_busy_time("Job, Mon, 13:00-17:00")
  expect desk.has_choices(["CHEM101", "MATH101", "CHEM101 B1", "Job, Mon, 13:00-17:00"])
  expect screen.contains("There's no timetable") and desk.selected().contains("Job")
  expect screen.contains("Job: Mon 13:00-17:00, every week")
  expect screen.contains("allows pinning CHEM101 lab B1 while keeping Job (Mon 13:00-17:00)")
  expect screen.contains("To get a timetable, unpin CHEM101 lab B1.")
  expect desk.enter_on("CHEM101 B1").contains(": 8 complete timetables")
}

test "with no timetable, the adviser is told to drop a course and not to remove a busy time" {
  var desk = Desk.new(size: wide)
  _ = desk.press("amath\ramus\r")
  expect desk.add_busy_time("Job, Tue, 09:00-12:00").contains("The timetable is finished")
  expect desk.press(home).contains("lecture L1 (the only one left)")
  screen = desk.add_busy_time("Care, Fri, 08:00-09:30")
  expect screen.contains(
    "No timetable allows taking MUS115 and MATH101 while keeping Job (Tue 09:00-12:00) and Care "
      + "(Fri 08:00-09:30) free."
  )
  expect screen.contains("To get a timetable, drop MUS115.")
  dropped = desk.press("{home}{down}d{home}")
  expect dropped.contains("is finished") and dropped.contains("lecture L2 (the only one left)")
  expect desk.app.plan.busy_times().size == 2
}

// Returns the grid's row of days, and the label of each row below it.
fn days_and_hours(grid_rows: [Str]) -> List<Text> {
  [copy grid_rows[0]] + grid_rows[1..].map(row => copy row.first_bytes(2))
}

fn grid_on(screen: Str) -> List<Text> {
  days_and_hours(screen.lines().filter_map(line => line.split_text("│").get(3)))
}

fn grid_in(page: Str) -> List<Text> { days_and_hours(page.cut_text("\nMATH101").0.lines()[2..]) }

test "busy times need no course, and add no days or hours to the screen or the page" {
  lines = ["Free day, Fri, 00:00-24:00", "Quiz night, Fri Sat, 18:00-22:00"]
  var desk = Desk.new(size: (120, 30)), plain = Desk.new(size: (120, 30))
  _ = desk.add_busy_time(lines[0])
  expect desk.add_busy_time(lines[1]).starts_with("Class section picker")
  expect desk.press("p").contains("exactly one timetable left") and desk.app.page is none

  screen = desk.press("amath\rp")
  expect screen.contains("The timetable is finished")
  expect has_row(screen, "09 . ▌MATH101 . ▌MATH101 ░Free day") and not screen.contains("░Quiz")
  _ = plain.press("amath\r")
  _ = plain.enter_on("MATH101 L3")
  expect grid_on(screen) == grid_on(plain.press("{escape}p"))

  (some(page), some(plain_page)) = (desk.app.page, plain.app.page) else panic("they're finished")
  expect has_row(page, "09 . |MATH101 . |MATH101 #Free day") and not page.contains("#Quiz")
  expect grid_in(page).filter(row => not row.is_blank())
    == grid_in(plain_page).filter(row => not row.is_blank())
  expect has_row(page, "Free day Fri 00:00-24:00, every week")
  expect has_row(page, "Quiz night Fri Sat 18:00-22:00, every week")
  expect not plain_page.contains("Busy times")

  expect not desk.press("n").contains("Free day") and desk.has_choices([])
  _ = desk.press("u")
  expect desk.has_choices([lines[0], lines[1], "MATH101"])
}
