import ./campus
import ./fixtures
import ./office

const header = "course,title,kind,section,days,start,end,weeks,building,room,lectures\n"

const campus_walks = """
  from,to,minutes
  Curie,Darwin,4
  Curie,Hill,15
  hill,curie,9
  Hill,Hill,2
  Curie,X,1
  """

fn read(text: Str) -> Term { read_term(text, read_walks(campus_walks)) }

fn complaint(text: Str) -> Text {
  _ = read(text) catch e { return e.message }
  "no complaint"
}

test "rows with the same course, kind and name are one section" {
  loaded = read(
    header + """
      BIO1,Cells,lecture,1,Mon Wed,9:00,09:50,1-3 7,Darwin,G1,
      BIO1,,lab,1,Tue,14:00,24:00,"4,2",Curie,,
      ,,,,,,,,,,
      bio1,, Lecture ,1,friday,10:00,10:50,0,Curie,,
      BIO1,,lab,1,Tue,14:00,24:00,2 4,Curie,,
      """
  )
  [course] = loaded.courses else panic("there's one course")
  expect course.code == "BIO1" and course.title == "Cells"
  expect course.lectures.size == 1 and course.labs.size == 1

  lecture = loaded.sections[course.lectures[0]]
  expect lecture.meetings.map(meeting => meeting.day) == [:monday, :wednesday, :friday]
  expect lecture.meetings[0] == Meeting {
    day: :monday,
    start: 540,
    end: 590,
    weeks: [1, 2, 3, 7],
    building: BuildingId.at(loaded.buildings, 0),
    room: Room("G1"),
  }

  expect loaded.sections[course.labs[0]].meetings == [
    Meeting {
      day: :tuesday,
      start: 840,
      end: 1440,
      weeks: [2, 4],
      building: BuildingId.at(loaded.buildings, 1),
      room: Room(""),
    },
  ]
}

test "a row that repeats another is ignored, however it spells the room" {
  rows = """
    A,,lab,1,Mon,9:00,9:50,1,X,Salle É,
    A,,lab,1,Mon,9:00,9:50,1,X, SALLE  e\u{301},
    A,,lab,2,Mon,9:00,9:50,1,X,salle é,
    """
  rooms =
    read(header + rows).sections.flat_map(section => section.meetings.map(class => class.room))
  expect rooms.map(room => room.name) == ["Salle É", "salle é"] and rooms[0].key == rooms[1].key
}

test "columns can be in any order, and others are ignored" {
  text = "\u{feff}Weeks,Staff,Kind,Course,Section,Days,Start,End,Building,Lectures\r\n"
    + "1,Ann,lab,A,1,Sun,9:00,9:01,X,\r\n"
  expect read(text).sections.size == 1
}

test "a mistake is reported with its line" {
  (row, expected) = each(
    ("A,,talk,1,Mon,9:00,9:50,1,X,,", "`kind` should be lecture or lab, not \"talk\""),
    ("A,,lab,1,Mo,9:00,9:50,1,X,,", "`days` should be like Mon Wed, not \"Mo\""),
    ("A,,lab,1,Mon,9,9:50,1,X,,", "`start` should be a time like 14:00, not \"9\""),
    ("A,,lab,1,Mon,9:50,9:50,1,X,,", "the class has to end after it starts"),
    ("A,,lab,1,Mon,9:00,9:50,1,,,", "`building` is empty"),
    ("A\x1b[2J,,lab,1,Mon,9:00,9:50,1,X,,", "`course` has a control character"),
    ("A,,lab,B 1,Mon,9:00,9:50,1,X,,", "`section` should be one word, not \"B 1\""),
    ("A,,lab,1,Tue,9:00,9:50,1,Hill,,", "there's no walking time between Hill and X"),
    ("A,,lab,1,Tue,9:00,9:50,1,X,,1", "A has no lecture 1"),
    ("A,,lecture,1,Tue,9:00,9:50,1,X,,1", "only a lab can be tied to lectures"),
  )
  expect complaint("{header}A,,lab,1,Mon,9:00,9:50,1,X,,\n{row}\n") == "line 3: {expected}"
}

expect complaint(header) == "it has no classes"
expect complaint("course,kind\n") == "line 1: there's no column called section"
expect complaint(header + "A,B\n").contains("line 2")
expect parse_time(each("", "9:5", "9:60", "24:01", "-1:00", "9:00:00", "9.00")) is none
expect parse_weeks(each(",", "54", "3-1", "1-", "-1", "1-2-3", "1-99999999999999999999")) is none
expect parse_days(",") is none

test "no cell makes the reader panic" (column: u8, value: Text) {
  var cells: List<Text> = ["A", "", "lab", "1", "Mon", "9:00", "9:50", "1", "X", "", ""]
  cells[column % cells.size] = value
  _ = complaint(header + cells.join(","))
}

test "a walk is the same both ways unless both are given, and takes no time within a building" {
  loaded = read(header + "A,,lab,1,Mon,9:00,9:50,1,Curie,,\nA,,lab,2,Mon,9:00,9:50,1,HILL,,\n")
  (curie, hill) = (BuildingId.at(loaded.buildings, 0), BuildingId.at(loaded.buildings, 1))

  // These two have no classes, so it's no mistake that they have no walk to Hill.
  (darwin, x) = (BuildingId.at(loaded.buildings, 2), BuildingId.at(loaded.buildings, 3))
  expect loaded.buildings == ["Curie", "HILL", "Darwin", "X"]
  expect loaded.walks == Map.of_pairs([
    ((curie, curie), 0),
    ((curie, hill), 15),
    ((hill, curie), 9),
    ((hill, hill), 2),
    ((curie, darwin), 4),
    ((darwin, curie), 4),
    ((curie, x), 1),
    ((x, curie), 1),
  ])
  expect read_walks(campus_walks).between("Darwin", "Curie") == 4
}

expect read_walks("from,to,minutes\nA,B,4\na,b,5\n") fails Mistake {
  message: "line 3: an earlier line gives this walk a different time",
}

expect read_walks("from,to,minutes\nA,B,{each("-1", "2.5", "1441", "")}\n") fails Mistake { .. }

test "a lab can be tied to lectures further down, and one of its rows is enough to say so" {
  rows = """
    A,,lab,B1,Mon,9:00,9:50,1,X,,l2 L1
    A,,lab,B1,Tue,9:00,9:50,1,X,,
    B,,lecture,L1,Wed,9:00,9:50,1,X,,
    A,,lecture,L1,Wed,9:00,9:50,1,X,,
    A,,lecture,L2,Thu,9:00,9:50,1,X,,
    """
  loaded = read(header + rows)
  expect loaded.sections[0].tied_to == loaded.courses[0].lectures
  expect complaint("{header}{rows}\nA,,lab,B1,Fri,9:00,9:50,1,X,,L1")
    == "line 7: an earlier line ties this lab to different lectures"
}

// Says all that a term holds, by names and not by ids. Walks are left to `walks_among`.
fn facts(term: Term) -> List<Text> {
  var found: List<Text> = ["{term.sections.size} sections"]
  for course in term.courses {
    found.push("{course.code} is called {course.title}")
    for id in course.lectures {
      found.push("{course.code}'s lectures have {full_name(term, id)}")
    }

    for id in course.labs {
      found.push("{course.code}'s labs have {full_name(term, id)}")
    }
  }

  for id: SectionId, section in term.sections {
    name = full_name(term, id)
    for lecture in section.tied_to { found.push("{name} is tied to {full_name(term, lecture)}") }
    for class in section.meetings {
      place = "{term.buildings[class.building]}/{class.room.name}"
      found.push("{name} meets {class.day.name} {class.start}-{class.end} {class.weeks} {place}")
    }
  }

  found.sorted()
}

fn full_name(term: Term, id: SectionId) -> Text {
  section = term.sections[id]
  "{term.courses[section.course].code} {section.kind.name} {section.name}"
}

// Returns the walks from and to the buildings that have classes, by their names in lower case.
fn walks_among(term: Term) -> Map<(Text, Text), Minute> {
  used = term.sections.flat_map(section => section.meetings.map(class => class.building))
  names = term.buildings.map(name => unicode.lower(name))
  Map.of_pairs(term.walks.filter_map((route, minutes) => {
    if not used.has(route.0) and not used.has(route.1) { return none }
    ((copy names[Int(route.0)], copy names[Int(route.1)]), minutes)
  }))
}

test "a term that's written out is loaded with nothing lost, added or misfiled" (
  seed: u32,
  style: u32,
) {
  written = campus.draw(seed)
  loaded = office.through_files(written, style)
  expect facts(loaded) == facts(written)
  expect walks_among(loaded) == walks_among(written)
}

// The screens, the page and the waits depend on nothing else in the files.
test "splitting rows' weeks over several rows leaves the loaded term just as it was" (
  seed: u32,
  style: u32,
) {
  written = each(campus.draw(seed), fixtures.changing_term(seed))
  expect office.through_files(written, style, splits_weeks: true)
    == office.through_files(written, style, splits_weeks: false)
}

test "a building with no classes is loaded with its walks in each direction" (seed: u32) {
  written = campus.draw(seed, courses: 1)
  expect walks_among(office.through_files(written, seed)) == walks_among(written)
}

test "a tie isn't lost to a comma without quotes, or to a second column of its name" {
  rows = "A,,lecture,L1,Mon,9:00,9:50,1,X,,\nA,,lecture,L2,Tue,9:00,9:50,1,X,,\n"
  expect complaint("{header}{rows}A,,lab,B1,Wed,9:00,9:50,1,X,,L1,L2\n").contains("line 4")
  expect complaint("Lectures,{header}L1,A,,lab,B1,Wed,9:00,9:50,1,X,,\n").contains("line 1")
}
