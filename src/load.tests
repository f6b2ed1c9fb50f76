const header = "course,title,kind,section,days,start,end,weeks,building,room\n"

fn complaint(text: Str) -> Text {
  _ = read_term(text) catch e { return e.message }
  "no complaint"
}

test "rows with the same course, kind and name are one section" {
  loaded = read_term(
    header + """
      BIO1,Cells,lecture,1,Mon Wed,9:00,09:50,1-3 7,Darwin,G1
      BIO1,,lab,1,Tue,14:00,24:00,"4,2",Curie,
      ,,,,,,,,,
      bio1,, Lecture ,1,friday,10:00,10:50,0,Curie,
      BIO1,,lab,1,Tue,14:00,24:00,2 4,Curie,
      """
  )
  [course] = loaded.courses else panic("there's one course")
  expect course.code == "BIO1" and course.title == "Cells"
  expect course.lectures.size == 1 and course.labs.size == 1

  lecture = loaded.sections[course.lectures[0]]
  expect lecture.meetings.map(meeting => meeting.day) == [:monday, :wednesday, :friday]
  expect lecture.meetings[0] == Meeting {
    day: :monday,
    start: 540,
    end: 590,
    weeks: [1, 2, 3, 7],
    building: "Darwin",
    room: "G1",
  }

  expect loaded.sections[course.labs[0]].meetings
    == [Meeting { day: :tuesday, start: 840, end: 1440, weeks: [2, 4], building: "Curie" }]
}

test "columns can be in any order, and others are ignored" {
  text = "\u{feff}Weeks,Staff,Kind,Course,Section,Days,Start,End,Building\r\n"
    + "1,Ann,lab,A,1,Sun,9:00,9:01,X\r\n"
  expect read_term(text).sections.size == 1
}

test "a mistake is reported with its line" {
  (row, expected) = each(
    ("A,,talk,1,Mon,9:00,9:50,1,X,", "`kind` should be lecture or lab, not \"talk\""),
    ("A,,lab,1,Mo,9:00,9:50,1,X,", "`days` should be like Mon Wed, not \"Mo\""),
    ("A,,lab,1,Mon,9,9:50,1,X,", "`start` should be a time like 14:00, not \"9\""),
    ("A,,lab,1,Mon,9:50,9:50,1,X,", "the class has to end after it starts"),
    ("A,,lab,1,Mon,9:00,9:50,1,,", "`building` is empty"),
    ("A\x1b[2J,,lab,1,Mon,9:00,9:50,1,X,", "`course` has a control character"),
  )
  expect complaint("{header}A,,lab,1,Mon,9:00,9:50,1,X,\n{row}\n") == "line 3: {expected}"
}

expect complaint(header) == "it has no classes"
expect complaint("course,kind\n") == "line 1: there's no column called section"
expect complaint(header + "A,B\n").contains("line 2")
expect parse_time(each("", "9:5", "9:60", "24:01", "-1:00", "9:00:00", "9.00")) is none
expect parse_weeks(each(",", "54", "3-1", "1-", "-1", "1-2-3", "1-99999999999999999999")) is none
expect parse_days(",") is none

test "no cell makes the reader panic" (column: u8, value: Text) {
  var cells: List<Text> = ["A", "", "lab", "1", "Mon", "9:00", "9:50", "1", "X", ""]
  cells[column % cells.size] = value
  _ = complaint(header + cells.join(","))
}
