// Opening a course, pinning its sections and printing. Each of the screen's other subjects has a
// file in screen/.
import ./screen/desk { Desk, down, escape, has_row, left, right }

test "opening a course lists its sections, and describes the selected one" {
  var desk = Desk.new()
  _ = desk.press("aphys\r")
  screen = desk.select("PHYS101 B2")
  expect screen.contains("lec L2 MoWeFr 13:00") and screen.contains("lab B3 Th 14:00")
  expect screen.contains("Wed 14:00-16:50, Curie Lab C, weeks 2, 4, 6, 8, 10, 12")
  expect screen.contains("Only with lecture L1 or L2")
  expect desk.press("{escape}ahist\r\r").contains("lec L1 Tu 09:00, Fr 13:00")
}

test "a pin moves the sections that it shuts out below the rest, where they can't be pinned" {
  var desk = Desk.new()
  _ = desk.press("amath\rachem\r")
  expect desk.enter_on("CHEM101 B1").contains("which shuts out 5 sections")
  expect desk.selected().contains("● lab B1")

  expect desk.press("{left}{left}{down}{down}\r").contains("MATH101 lecture L1 is shut out")
  expect desk.selected().contains("× lec L1")
  expect desk.has_choices(["MATH101", "CHEM101", "CHEM101 B1"])

  expect desk.press("{right}{right}{down}\r").contains("which brings back 5 sections")
  expect desk.has_choices(["MATH101", "CHEM101"])
}

test "a pin says how many sections it shuts out" {
  (code, lost) = each(("ECON100", "1 section"), ("MUS115", "0 sections"))
  var desk = Desk.new()
  _ = desk.press("a{code}\r")
  expect has_row(desk.enter_on("{code} L1"), "Pinned {code} lecture L1, which shuts out {lost}.")
}

test "a course's row ends in its pins, and its details say what's on offer" {
  var desk = Desk.new()
  screen = desk.press("aphys\r")
  expect has_row(screen, "2 of 2 lectures on offer") and has_row(screen, "3 of 3 labs on offer")

  _ = desk.enter_on("PHYS101 B2")
  pinned = desk.press(escape)
  expect has_row(desk.selected(), "PHYS101 Mechanics B2") and desk.selected().trim().ends_with("B2")
  expect has_row(pinned, "2 of 2 lectures on offer")
  expect has_row(pinned, "lab B2 (pinned): Wed 14:00-16:50, Curie Lab C, weeks 2, 4, 6, 8, 10, 12")

  _ = desk.enter_on("PHYS101 L1")
  _ = desk.press(escape)
  expect desk.selected().trim().ends_with(" L1 B2")
}

test "the grid shows pins, what they settle, and where the selected section would go" {
  var desk = Desk.new()
  expect has_row(desk.press("achem\r\r"), "09?CHEM101 . ?CHEM101 . ?CHEM101")
  screen = desk.enter_on("CHEM101 B1")
  expect has_row(screen, "09▌CHEM101 . ▌CHEM101 . ▌CHEM101")
    and has_row(screen, "15▌lab B1 . . . .")
  expect has_row(desk.select("CHEM101 L2"), "11×CHEM101 . ×CHEM101 . ×CHEM101")
  expect desk.press(escape).contains("lecture L1 (the only one left): Mon Wed Fri 09:00-09:50")
}

test "only a finished timetable can be printed" {
  var desk = Desk.new()
  expect desk.press("amath\rp").contains("exactly one timetable left") and desk.app.page is none
  expect desk.press("\r\r").contains("The timetable is finished")
  _ = desk.press("p")
  expect desk.app.page is some(page) and page.contains("MATH101  Calculus I")
}

test "no keys make it panic, at any size" (columns: u8, rows: u8, picks: List<u8>) {
  var desk = Desk.new(size: (columns % 130, rows % 50))
  _ = desk.press("abio\rachem\ramath\raphys\r")
  _ = desk.press(each("", "bJob, Mon Tue, 9:00-14:30, , Curie\rbCare, Tue Sun, 0:00-24:00, 1\r"))
  for pick in picks.first_items(40) {
    events = desk.session.active_events()
    if events.is_empty() { return }
    desk.session.send_event(events[pick % events.size])
    _ = desk.frame()
  }
}
