import ./campus
import ./fixtures

// Draws every section of a term that's made from these rows.
fn drawn(rows: Str, size: (Int, Int)) -> Text { drawn_term(fixtures.term_of(rows), size) }

fn drawn_term(term: Term, size: (Int, Int)) -> Text {
  var frame = Frame.new(size)
  entries = List.filled_by(term.sections.size, at => {
    Entry { section: SectionId.at(term.sections, at), edge: "|" }
  })

  draw(edit frame, term, entries)
  frame.text().lines().map(line => copy line.trim_end()).join("\n").trim_end()
}

test "classes in alternate weeks are side by side, and those that follow each other aren't" {
  rows = """
    CHEM101,lab,B1,Mon,14:00,16:50,1 3,Near,
    BIO110,lab,B2,Mon,15:00,17:00,2 4,Near,
    MATH101,lecture,L1,Tue Thu,09:00,10:20,1-4,Near,
    ECON100,lecture,L2,Tue,10:30,11:50,1-4,Near,
    """
  expect drawn(rows, (42, 9)) == """
       Mon     Tue     Wed     Thu     Fri
    09 .      |MATH101 .      |MATH101 .
    10 .      |ECON100 .      |lec L1  .
    11 .      |lec L2  .       .       .
    12 .       .       .       .       .
    13 .       .       .       .       .
    14|CHE     .       .       .       .
    15|lab|BIO .       .       .       .
    16|   |lab .       .       .       .
    """
}

test "it makes room for weekends, and for classes at both ends of the day" {
  rows = "A,lab,1,Sun,00:00,00:01,1,Near,\nB,lab,1,Mon,23:00,24:00,1,Near,"
  expect drawn(rows, (32, 7)) == """
       Mon  Tue  Wed  Thu  Fri  Sun
    00 .    .    .    .    .   |A
    04 .    .    .    .    .    .
    08 .    .    .    .    .    .
    12 .    .    .    .    .    .
    16 .    .    .    .    .    .
    20|B    .    .    .    .    .
    """
}

test "with room to spare, a class shows its hours, place and weeks" {
  screen = drawn("A,lab,1,Mon,09:00,11:50,1-4,Near,", (80, 17))
  expect ["|09:00-11:50", "|Near", "|weeks 1-4"].all(line => screen.contains(line))
}

test "a class that moves shows all of its places and weeks" {
  screen = drawn("A,lab,1,Mon,09:00,11:50,3-4,Near,\nA,lab,1,Mon,09:00,11:50,1-2,Far,", (80, 17))
  expect screen.contains("|Near or Far") and screen.contains("|weeks 1-4")
}

test "no class is hidden by another" (seed: u32, rows: u8) {
  term = fixtures.random_term(seed)
  var frame = Frame.new((400, 4 + rows % 40))
  draw(edit frame, term, List.filled_by(term.sections.size, at => {
    Entry { section: SectionId.at(term.sections, at), edge: "|" }
  }))

  expect frame.text().count("|C") == term.sections.sum(section => {
    Set.of(section.meetings.map(meeting => (meeting.day, meeting.start, meeting.end))).size
  })
}

test "a name that's cut short can't be taken for another" {
  screen = drawn("CHEM1010,lab,B123,Mon,09:00,11:50,1-4,Near,", (42, 9))
  expect screen.contains("|CHEM10…") and screen.contains("|lab B1…")
}

test "a lab that moves from week to week is one class, and doesn't crowd out another" {
  var rows = "BIO1,lab,B1,Mon,09:00,10:50,13,Near,\n"
  for week in 1..=12 {
    rows.add("ART1,lab,B1,Mon,09:00,10:50,{week},{["Near", "Far"][week % 2]},\n")
  }

  expect drawn(rows, (42, 9)).contains("09|BIO|ART .")
}

test "a term looks the same if its files give each week a row" (seed: u32, columns: u8, rows: u8) {
  term = campus.draw(seed, courses: 2)
  var by_week = copy term
  for edit section in by_week.sections {
    section.meetings = section.meetings.flat_map(meeting => {
      meeting.weeks.map(week => Meeting { ..meeting, weeks: [week] })
    })
  }

  size = (Int(columns), Int(rows % 50))
  expect drawn_term(by_week, size) == drawn_term(term, size)
  for id: SectionId, _ in term.sections {
    expect wording.start_times(by_week, id) == wording.start_times(term, id)
  }
}
