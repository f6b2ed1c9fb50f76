import ./fixtures

fn complaint(term: Term, line: Str) -> Text {
  _ = read(term, line) catch e { return e.message }
  "no complaint"
}

test "a line has a name, days, hours, weeks and a building" {
  term = fixtures.example()
  line = " Night  desk ,friday MON Fri, 9:05 - 24:00,8 0-2, main  HALL "
  expect read(term, line) == BusyTime {
    line,
    name: "Night desk",
    days: [:monday, :friday],
    start: 545,
    end: 1440,
    weeks: [0, 1, 2, 8],
    building: term.sections[fixtures.section(term, "MUS115 L1")].meetings[0].building,
  }
}

test "the weeks and the building may be empty or left off" {
  busy = read(fixtures.example(), "Job, Tue, 13:00-17:00{each("", ",", ", , ", ", 0-53")}")
  expect busy.weeks.size == 54 and busy.weeks[53] == 53 and busy.building is none
}

test "a line with a mistake is refused with its reason" {
  (line, expected) = each(
    ("", "It needs a name, days and hours."),
    ("Job, Tue", "It needs a name, days and hours."),
    (", Tue, 13:00-17:00", "The name is empty."),
    ("\u{a0}, Tue, 13:00-17:00", "The name is empty."),
    ("J\x1b[2J, Tue, 13:00-17:00", "The line has a control character."),
    ("Job, Tus, 13:00-17:00", "The days should be like Mon Wed, not \"Tus\"."),
    ("Job, , 13:00-17:00", "The days should be like Mon Wed, not \"\"."),
    ("Job, Mon, Tue, 13:00-17:00", "The hours should be like 13:00-17:00, not \"Tue\"."),
    ("Job, Tue, 13:00", "The hours should be like 13:00-17:00, not \"13:00\"."),
    ("Job, Tue, 13:00-24:01", "The hours should be like 13:00-17:00, not \"13:00-24:01\"."),
    ("Job, Tue, 22:00-02:00", "It has to end after it starts, so a night takes two lines."),
    ("Job, Tue, 13:00-13:00", "It has to end after it starts, so a night takes two lines."),
    ("Job, Tue, 13:00-17:00, 54", "The weeks should be like 1-6 8 10, from 0 to 53, not \"54\"."),
    ("Job, Tue, 13:00-17:00, , Library", "The walks have no building called \"Library\"."),
    ("Job, Tue, 13:00-17:00, 2, 4, Curie", "The walks have no building called \"4, Curie\"."),
  )
  expect complaint(fixtures.example(), line) == expected
}

test "a building with no classes needs a walk to each that has some, and to no other" {
  term = fixtures.example_with(fixtures.library_walks + "Pool,Curie,2\n")
  busy = read(term, "Desk, Mon, 11:00-13:00, , library")
  expect busy.building is some(id) and term.buildings[id] == "Library"

  short = fixtures.example_with(fixtures.library_walks.replace("Library,Darwin,3\n", ""))
  expect complaint(short, "Desk, Mon, 11:00-13:00, , Library")
    == "There's no walking time between Library and Darwin."
}

test "a building's name can have a comma" {
  term = fixtures.example_with(fixtures.library_walks.replace("Library", "\"Annex, North\""))
  expect read(term, "Desk, Mon, 11:00-13:00, 1, annex, north").building is not none
}

test "no part of a line makes the reader panic" (at: u8, value: Text) {
  var parts: List<Text> = ["Job", "Tue", "13:00-17:00", "1", "Curie"]
  parts[at % parts.size] = value
  _ = complaint(fixtures.example(), parts.join(","))
}

// Each hour's half past, in each way that it can be typed.
fn typed_times() -> List<(Text, Int)> {
  List.filled_by(10, hour => ("{hour}:30", hour))
    + List.filled_by(24, hour => ("{hour.zero_pad(2)}:30", hour))
}

test "any two times are read as they're typed, unless one could mean the afternoon" {
  afternoon = Map.of_pairs(List.filled_by(7, at => ("{at + 1}:30", "{at + 13}:30")))
  ((start, start_hour), (end, end_hour)) = (each(typed_times()), each(typed_times()))
  line = "Job, Mon, {start}{each("-", " - ")}{end}"
  if [start, end].first_where(time => afternoon.has(time)) is some(time) {
    expect complaint(Term {}, line)
      == "Use the 24-hour clock: write {time} as {afternoon[time]} or 0{time}."
  } else if start_hour < end_hour {
    busy = read(Term {}, line)
    expect busy.start == start_hour * 60 + 30 and busy.end == end_hour * 60 + 30
  } else {
    expect complaint(Term {}, line).starts_with("It has to end after it starts")
  }
}
