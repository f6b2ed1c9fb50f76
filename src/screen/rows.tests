// Sections that have several rows in the term's file, and the rooms that those name.
import /src/fixtures
import ./desk { Desk, down, has_row, right, up, wide }

test "a section's row gives each of its times once" {
  rows =
    "A,lab,1,Mon,9:00,9:50,1,Near,\nA,lab,1,Mon,9:00,9:50,2,Far,\nA,lab,1,Thu,14:00,14:50,1,Far,"
  var desk = Desk.new(fixtures.term_of(rows))
  expect has_row(desk.press("a\r\r"), "lab 1 Mo 09:00, Th 14:00 1")
}

test "with a row for each week, the screens and the page are the example's own" {
  var whole = Desk.new(), split = Desk.new(fixtures.example_by_week())
  for keys in ["achem\ramath\r", "{up}\r{down}{down}\r", "{right}{down}{down}"] {
    expect split.press(keys) == whole.press(keys)
  }

  expect has_row(split.press(""), "Mon Wed Fri 09:00-09:50, Main Hall 3, weeks 1-12")
  expect split.press("{up}\rp") == whole.press("{up}\rp") and split.app.page == whole.app.page
  expect split.app.page is some(page) and page.lines().size == 34
}

test "rows whose weeks overlap are one class in the details and on the page" {
  term = fixtures.example_with_music(["1-8,Main Hall,Recital Room", "5-12,Main Hall,Recital Room"])
  var desk = Desk.new(term)
  screen = desk.press("amus\r\rp")
  for text in [screen, desk.app.page else panic("it's finished")] {
    expect text.contains("Mon Wed 10:00-10:50, Main Hall Recital Room, weeks 1-12")
    expect text.count("Recital Room") == 1
  }
}

fn desk_with_rooms(rows: Str) -> Desk { Desk.new(fixtures.term_with_rooms(rows), size: wide) }

const in_lab_a = "ART1,lab,B1,Mon,09:00,11:00,1-12,Curie,Lab A,\n"

test "a class in two rooms is on offer and drawn once, and its details and page name both" {
  var desk = desk_with_rooms("{in_lab_a}ART1,lab,B1,Mon,09:00,11:00,1-12,Curie,Lab B,")
  screen = desk.press("aart1\r\rp")
  expect screen.contains("The timetable is finished")
  page = desk.app.page else panic("it's finished")
  expect page.count("|ART1") == 1
  for room in ["Lab A", "Lab B"] {
    line = "Mon 09:00-11:00, Curie {room}, weeks 1-12"
    expect screen.contains(line) and page.contains(line)
  }
}

test "a section whose rows overlap in any other way is shut out" {
  second = each(
    "09:00,11:00,1-12,Darwin,Lab B",
    "09:00,10:00,1-12,Curie,Lab B",
    "10:00,11:00,1-12,Curie,Lab A",
  )
  var desk = desk_with_rooms("{in_lab_a}ART1,lab,B1,Mon,{second},")
  screen = desk.press("aart1\r\r")
  expect screen.contains("There's no timetable") and has_row(screen, "shut out")
  expect screen.contains("ART1 lab B1 (09:00-11:00) clashes with ART1 lab B1")
}

const labs_at_ten = """
  ART1,lab,B1,Mon,10:00,11:00,1-12,Curie,lab a,
  ART1,lab,B2,Mon,10:00,11:00,1-12,Curie,Lab B,
  ART1,lab,B3,Mon,10:00,11:00,1-12,Curie,,
  """

fn lecture_in(room: Str) -> Text { "ART1,lecture,L1,Mon,09:00,10:00,1-12,Curie,{room},\n" }

test "a lab can follow its lecture at once, but only in the same room" {
  var desk = desk_with_rooms(lecture_in("Lab A") + labs_at_ten)
  screen = desk.press("aart1\r\r{down}p")
  expect screen.contains("The timetable is finished") and has_row(screen, "lab B1 Mo 10:00 1")
  expect desk.app.page is some(page) and page.contains("lab B1      Mon 10:00-11:00, Curie lab a")
  for lab in ["B2", "B3"] {
    expect desk.press(down).contains(
      "ART1 lab {lab} starts at 10:00 on Mon in weeks 1-12, but the walk from Curie to Curie takes 5"
    )
  }
}

test "it takes a walk if the lecture has no room, or the student may be in another" {
  lecture = each(lecture_in(""), lecture_in("Lab A") + lecture_in("Lab B"))
  var desk = desk_with_rooms(lecture + labs_at_ten)
  expect desk.press("aart1\r").contains("There's no timetable")
}

test "a student can stay in one room across midnight" {
  (room, verdict) = each(("Dome", "The timetable is finished"), ("Lab A", "There's no timetable"))
  var desk = desk_with_rooms("""
    ASTR1,lab,B1,Tue,22:00,24:00,1-12,Curie,Dome,
    ASTR1,lab,B1,Wed,00:00,02:00,1-12,Curie,{room},
    """)
  expect desk.press("aastr1\r").contains(verdict)
}

test "different classes can follow each other in one room, but can't overlap there" {
  (hours, expected) = each(
    ("09:00,10:00", "ART2 lecture L1 (09:00-10:00) clashes with ART1 lecture L1 (09:00-10:00)"),
    ("10:00,11:00", "The timetable is finished"),
  )
  var desk = desk_with_rooms(lecture_in("101") + "ART2,lecture,L1,Mon,{hours},1-12,Curie,101,")
  screen = desk.press("aart1\raart2\r")
  expect screen.contains(expected)
  expect screen.contains("There's no timetable") == (hours == "09:00,10:00")
}
