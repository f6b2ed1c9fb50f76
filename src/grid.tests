import random
import ./campus
import ./fixtures

// Draws every section of a term that's made from these rows.
fn drawn(rows: Str, size: (Int, Int), busy_lines: [Str] = []) -> Text {
  term = fixtures.term_of(rows)
  drawn_term(term, size, busy_lines.map(line => busy.read(term, line)))
}

fn drawn_term(term: Term, size: (Int, Int), times: [BusyTime] = []) -> Text {
  var frame = Frame.new(size)
  entries = List.filled_by(term.sections.size, at => {
    Entry { section: SectionId.at(term.sections, at), edge: "|" }
  })

  draw(edit frame, term, entries, BusyTimes { times, edge: "#" })
  frame.text().lines().map(line => copy line.trim_end()).join("\n").trim_end()
}

test "classes in alternate weeks are side by side, and those that follow each other aren't" {
  rows = """
    CHEM101,lab,B1,Mon,14:00,16:50,1 3,Near,
    BIO110,lab,B2,Mon,15:00,17:00,2 4,Near,
    MATH101,lecture,L1,Tue Thu,09:00,10:20,1-4,Near,
    ECON100,lecture,L2,Tue,10:30,11:50,1-4,Near,
    """
  expect drawn(rows, (42, 9)) == """
       Mon     Tue     Wed     Thu     Fri
    09 .      |MATH101 .      |MATH101 .
    10 .      |ECON100 .      |lec L1  .
    11 .      |lec L2  .       .       .
    12 .       .       .       .       .
    13 .       .       .       .       .
    14|CHE     .       .       .       .
    15|lab|BIO .       .       .       .
    16|   |lab .       .       .       .
    """
}

test "it makes room for weekends, and for classes at both ends of the day" {
  rows = "A,lab,1,Sun,00:00,00:01,1,Near,\nB,lab,1,Mon,23:00,24:00,1,Near,"
  expect drawn(rows, (32, 7)) == """
       Mon  Tue  Wed  Thu  Fri  Sun
    00 .    .    .    .    .   |A
    04 .    .    .    .    .    .
    08 .    .    .    .    .    .
    12 .    .    .    .    .    .
    16 .    .    .    .    .    .
    20|B    .    .    .    .    .
    """
}

test "with room to spare, a class shows its hours, place and weeks" {
  screen = drawn("A,lab,1,Mon,09:00,11:50,1-4,Near,", (80, 17))
  expect ["|09:00-11:50", "|Near", "|weeks 1-4"].all(line => screen.contains(line))
}

test "a class that moves shows all of its places and weeks" {
  screen = drawn("A,lab,1,Mon,09:00,11:50,3-4,Near,\nA,lab,1,Mon,09:00,11:50,1-2,Far,", (80, 17))
  expect screen.contains("|Near or Far") and screen.contains("|weeks 1-4")
}

test "no class is hidden by another" (seed: u32, rows: u8) {
  term = fixtures.random_term(seed)
  var frame = Frame.new((400, 4 + rows % 40))
  draw(edit frame, term, List.filled_by(term.sections.size, at => {
    Entry { section: SectionId.at(term.sections, at), edge: "|" }
  }))

  expect frame.text().count("|C") == term.sections.sum(section => {
    Set.of(section.meetings.map(meeting => (meeting.day, meeting.start, meeting.end))).size
  })
}

test "a name that's cut short can't be taken for another" {
  screen = drawn("CHEM1010,lab,B123,Mon,09:00,11:50,1-4,Near,", (42, 9))
  expect screen.contains("|CHEM10…") and screen.contains("|lab B1…")
}

test "a lab that moves from week to week is one class, and doesn't crowd out another" {
  var rows = "BIO1,lab,B1,Mon,09:00,10:50,13,Near,\n"
  for week in 1..=12 {
    rows.add("ART1,lab,B1,Mon,09:00,10:50,{week},{["Near", "Far"][week % 2]},\n")
  }

  expect drawn(rows, (42, 9)).contains("09|BIO|ART .")
}

test "a term looks the same if its files give each week a row" (seed: u32, columns: u8, rows: u8) {
  term = campus.draw(seed, courses: 2)
  var by_week = copy term
  for edit section in by_week.sections {
    section.meetings = section.meetings.flat_map(meeting => {
      meeting.weeks.map(week => Meeting { ..meeting, weeks: [week] })
    })
  }

  size = (Int(columns), Int(rows % 50))
  expect drawn_term(by_week, size) == drawn_term(term, size)
  for id: SectionId, _ in term.sections {
    expect wording.start_times(by_week, id) == wording.start_times(term, id)
  }
}

test "a busy time is drawn inside the grid, beside another, and around the classes" {
  rows = """
    CHEM101,lab,B1,Mon,14:00,16:50,1 3,Near,
    BIO110,lab,B2,Mon,15:00,17:00,2 4,Near,
    MATH101,lecture,L1,Tue Thu,09:00,10:20,1-4,Near,
    """
  busy_lines = [
    "Job, Mon, 14:00-23:00, 5",
    "Care, Tue, 06:00-12:30, 5",
    "Gym, Wed, 12:00-14:00",
    "Off, Wed Sat, 00:00-24:00",
    "Hidden, Thu, 09:00-10:00, 5",
    "Late, Thu, 17:00-20:00",
    "Early, Fri, 08:00-09:00",
    "Last, Fri, 16:59-17:01",
  ]
  expect drawn(rows, (42, 9), busy_lines) == """
       Mon     Tue     Wed     Thu     Fri
    09 .      |MATH101#Off    |MATH101 .
    10 .      |lec L1 #       |lec L1  .
    11 .      #Care   #        .       .
    12 .      #       #   #Gym .       .
    13 .       .      #   #    .       .
    14|CHE#Job .      #        .       .
    15|lab|BIO .      #        .       .
    16|   |lab .      #        .      #Last
    """
}

test "with room to spare, a busy time shows its hours, building and weeks" {
  screen = drawn("A,lab,1,Mon,09:00,11:50,1-4,Near,", (80, 17), ["Job, Tue, 06:00-12:00, 2-3, far"])
  expect ["#Job", "#06:00-12:00", "#Far", "#weeks 2-3"].all(line => screen.contains(line))
}

// The style of a cell tells whose it is.
fn cells_of(term: Term, times: [BusyTime], size: (Int, Int)) -> List<(Char, Style)> {
  var frame = Frame.new(size)
  entries = List.filled_by(min(term.sections.size, 5), at => {
    Entry { section: SectionId.at(term.sections, at), edge: "|", style: Style { color: :red } }
  })

  draw(edit frame, term, entries, BusyTimes { times, edge: "#", style: Style { color: :blue } })
  frame.runs().flat_map(runs => {
    cells = runs.flat_map(run => run.text.char_list().map(char => (char, run.style)))
    cells + List.filled(size.0 - cells.size, (Char(' '), Style {}))
  })
}

test "busy times change no day, no hour and no cell of a class" (seed: u32, columns: u8, rows: u8) {
  term = fixtures.any_term(seed)
  var rng = random.new(seed)
  times = List.filled_by(rng.between(1, 12), _ => campus.draw_busy_time(edit rng, term, "Job"))
  size = (Int(columns), Int(rows % 50))
  (before, after) = (cells_of(term, [], size), cells_of(term, times, size))
  for at, cell in after {
    if cell == before[at] { continue }
    expect cell.1.color == :blue and before[at].1.color != :red
    expect at / size.0 > 0 and at % size.0 >= 2
  }
}

test "a busy time is named under its day and first hour, if there's no class there" (
  drawn_hours: List<(u8, u8, u8)>,
) {
  term = fixtures.example()
  var times = List<BusyTime>(), expected = List<(Text, Int, Int)?>()
  for (day, hour, length) in drawn_hours.first_items(12) {
    (name, start, end) = ("J{times.size}J", hour % 20, hour % 20 + 1 + length % 5)
    span = "{start.zero_pad(2)}:00-{end.zero_pad(2)}:00"
    times.push(busy.read(term, "{name}, {Day.all[day % 7].label}, {span}"))
    is_inside = day % 7 < 5 and start < 17 and end > 9
    expected.push(if is_inside { (name, day % 7, max(Int(start), 9)) } else { none })
  }

  var frame = Frame.new((402, 9))
  draw(edit frame, term, [], BusyTimes { times, edge: "#" })
  screen = frame.text()
  for at, time in times {
    row = screen.lines().first_where(line => line.contains("#{time.name}"))
    found = row.map(line => {
      hour = line[..2].to_int() else panic("each row is an hour")
      (copy time.name, (line.cut_text("#{time.name}").0.size - 2) / 80, hour)
    })

    expect found == expected[at] and screen.count(time.name) <= 1
  }
}
