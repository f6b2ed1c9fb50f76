// Reads a term from the CSV files that README.md describes.
import csv
import unicode
import ./term {
  BuildingId, Course, CourseId, Day, Kind, Meeting, Minute, Room, Section, SectionId, Term, Week,
  is_filed_as, is_well_filed, join_weeks,
}

// Something that's wrong with a file or a typed line, in words for the adviser.
pub data Mistake { message: Text }

fn mistake_at(line: Int, message: Str) -> Mistake { Mistake { message: "line {line}: {message}" } }

// Calls `handle` with the reader at each row, once it's sure that the header has `columns`.
fn each_row(text: Str, columns: [Str], handle: fn(csv.Reader) fails Mistake) {
  {
    var rows = csv.named_reader(text, ',')
    rows.rename_columns(name => name.trim().lower_ascii())
    if columns.first_where(column => not rows.names.has(column)) is some(missing) {
      fail mistake_at(1, "there's no column called {missing}")
    }

    while rows.next() {
      // A spreadsheet writes an empty row as a line of commas.
      if not rows.row.all(value => value.is_blank()) { handle(rows) }
    }
  } catch csv.ParseError(e) {
    fail Mistake { message: "{e}" }
  }
}

// Returns the text with its spaces tidied, or none if it has a control character.
pub fn tidy(text: Str) -> Text? {
  value = unicode.nfc(unicode.words(text).join(" "))
  if value.chars.any(char => char.is_unsafe_to_print()) { none } else { value }
}

// Returns the tidied cell. That's empty if the file has no such column.
fn optional_cell(row: csv.Reader, column: Str) -> Text {
  tidy(row.get(column) else "") else fail mistake_at(row.line, "`{column}` has a control character")
}

fn cell(row: csv.Reader, column: Str) -> Text {
  value = optional_cell(row, column)
  if value.is_empty() { fail mistake_at(row.line, "`{column}` is empty") }
  value
}

fn parsed_cell<T: Owned>(row: csv.Reader, column: Str, expected: Str, parse: fn(Str) -> T?) -> T {
  value = cell(row, column)
  parse(value) else fail mistake_at(row.line, "`{column}` should be {expected}, not \"{value}\"")
}

// Splits a cell that holds several values, with spaces or commas between them.
fn items(value: Str) -> List<Text> { value.replace(",", " ").words().map(word => copy word) }

// A section's name has to be one of `items`, so that a lab can list it.
fn parse_word(value: Str) -> Text? {
  if items(value) == [value] { value } else { none }
}

pub fn parse_time(value: Str) -> Minute? {
  (hour_digits, some(minute_digits)) = value.cut(':') else return none
  if hour_digits.size > 2 or minute_digits.size != 2 { return none }
  hour = try u8.of(try hour_digits.parse_digits(10))
  minute = try u8.of(try minute_digits.parse_digits(10))
  if minute < 60 { Minute.of(Int(hour) * 60 + minute) } else { none }
}

fn parse_minutes(value: Str) -> Minute? { Minute.of(try value.parse_digits(10)) }

pub fn parse_days(value: Str) -> List<Day>? {
  var days = List<Day>()
  for word in items(value.lower_ascii()) {
    days.push_unique(try Day.all.first_where(day => word == day.name or word == day.name[..3]))
  }

  if days.is_empty() { none } else { days }
}

// Returns the weeks in order, each of them once.
pub fn parse_weeks(value: Str) -> List<Week>? {
  var weeks = List<Week>()
  for range in items(value) {
    (from, to) = range.cut('-')
    first = try Week.of(try from.parse_digits(10))
    last = try Week.of(try (to else from).parse_digits(10))
    if first > last { return none }
    for week in first..=last { weeks.push_unique(week) }
  }

  if weeks.is_empty() { none } else { weeks.sorted() }
}

// Returns a meeting for each of the row's days.
fn read_meetings(row: csv.Reader, building: BuildingId) -> List<Meeting> {
  days = parsed_cell(row, "days", "like Mon Wed", parse_days)
  start = parsed_cell(row, "start", "a time like 14:00", parse_time)
  end = parsed_cell(row, "end", "a time like 14:50", parse_time)
  if end <= start {
    fail mistake_at(row.line, "the class has to end after it starts")
  }

  weeks = parsed_cell(row, "weeks", "like 1-6 8 10, from 0 to 53", parse_weeks)
  room = Room(optional_cell(row, "room"))
  days.map(day => Meeting { day, start, end, weeks, building, room })
}

// The minutes from one building to another, by the keys of their names, and how each name is first
// spelled.
pub type Walks { minutes: Map<(Text, Text), Minute>, names: Map<Text, Text> }

pub fn read_walks(text: Str) -> Walks {
  var minutes = Map<(Text, Text), Minute>(), names = Map<Text, Text>()
  each_row(text, ["from", "to", "minutes"], row => {
    (from, to) = (cell(row, "from"), cell(row, "to"))
    route = (unicode.name_key(from), unicode.name_key(to))
    if not names.has(route.0) { names[route.0] = from }
    if not names.has(route.1) { names[route.1] = to }
    walk = parsed_cell(row, "minutes", "a whole number up to 1440", parse_minutes)
    if minutes.get_or_insert(route, walk) != walk {
      fail mistake_at(row.line, "an earlier line gives this walk a different time")
    }
  })

  Walks { minutes, names }
}

// A walk takes as long in both directions, unless the file gives each its own time.
fn Walks.between(self, from: Str, to: Str) -> Minute? {
  (from_key, to_key) = (unicode.name_key(from), unicode.name_key(to))
  given = @minutes.get((from_key, to_key)) else @minutes.get((to_key, from_key))
  if given is none and from_key == to_key { 0 } else { given }
}

// A lab's lecture groups, as one row names them. They may be further down the file.
type Tie { line: Int, lab: SectionId, lectures: List<Text> }

// A term that's partly read. Names are looked up without regard to case.
type Draft {
  term: Term = Term {},
  course_ids: Map<Text, CourseId> = Map(),
  section_ids: Map<(CourseId, Kind, Text), SectionId> = Map(),
  building_ids: Map<Text, BuildingId> = Map(),
  ties: List<Tie> = [],
}
  claim is_well_filed(@term)
  claim every _, id in @course_ids { Int(id) < @term.courses.size }
  claim every key, id in @section_ids { is_filed_as(@term, id, key.0, key.1) }

// Returns the row's course, which is added if it's new.
fn Draft.course_for(edit self, row: csv.Reader) -> CourseId {
  code = cell(row, "course")
  key = unicode.name_key(code)
  if @course_ids.get(key) is some(known) { return known }

  @term.courses.push(Course { code, title: optional_cell(row, "title") })
  id = CourseId.at(@term.courses, @term.courses.size - 1)
  @course_ids[key] = id
  id
}

// Returns the row's section, which is added if it's new.
fn Draft.section_for(edit self, row: csv.Reader) -> SectionId {
  course = @course_for(row)
  kind = parsed_cell(row, "kind", "lecture or lab", word => Kind.from_name(word.lower_ascii()))
  name = parsed_cell(row, "section", "one word", parse_word)
  key = (course, kind, unicode.name_key(name))
  if @section_ids.get(key) is some(known) { return known }

  @term.sections.push(Section { course, kind, name })
  id = SectionId.at(@term.sections, @term.sections.size - 1)
  @section_ids[key] = id
  match kind {
    :lecture => @term.courses[course].lectures.push(id)
    :lab => @term.courses[course].labs.push(id)
  }

  id
}

fn Draft.add_building(edit self, name: Str) -> BuildingId {
  @term.buildings.push(name)
  id = BuildingId.at(@term.buildings, @term.buildings.size - 1)
  @building_ids[unicode.name_key(name)] = id
  id
}

// Returns the row's building, which is added if it's new. A walk that's missing is a mistake, since
// a guess could leave a student without time to get to class.
fn Draft.building_for(edit self, row: csv.Reader, walks: Walks) -> BuildingId {
  name = cell(row, "building")
  if @building_ids.get(unicode.name_key(name)) is some(known) { return known }

  id = @add_building(name)
  for other: BuildingId, other_name in @term.buildings {
    (some(there), some(back)) = (walks.between(name, other_name), walks.between(other_name, name))
      else fail mistake_at(row.line, "there's no walking time between {name} and {other_name}")
    @term.walks[(id, other)] = there
    @term.walks[(other, id)] = back
  }

  id
}

// A busy time can be in a building that has no classes. A walk that it lacks is only a mistake once
// a busy time names it, so this has to come after the last row.
fn Draft.add_other_buildings(edit self, walks: Walks) {
  for key, name in walks.names {
    if not @building_ids.has(key) { _ = @add_building(name) }
  }

  for (from_key, to_key), minutes in walks.minutes {
    (from, to) = (@building_ids[from_key], @building_ids[to_key])
    @term.walks[(from, to)] = minutes
    if not @term.walks.has((to, from)) { @term.walks[(to, from)] = minutes }
  }
}

// Rows with the same day, hours, building and room are one meeting, with all of their weeks.
fn add_meeting(edit meetings: List<Meeting>, meeting: Meeting) {
  // A section keeps its first spelling of a room, or a repeated row could pass for a second room.
  first = meetings.first_where(known => known.shares_room_with(meeting)) else meeting
  added = Meeting { ..meeting, room: first.room }
  edit same = meetings.first_where(known => known == Meeting { ..added, weeks: known.weeks })
    else return meetings.push(added)
  same.weeks = join_weeks([same.weeks, added.weeks])
}

fn Draft.add_row(edit self, row: csv.Reader, walks: Walks) {
  id = @section_for(row)
  for meeting in read_meetings(row, @building_for(row, walks)) {
    add_meeting(edit @term.sections[id].meetings, meeting)
  }

  lectures = items(optional_cell(row, "lectures"))
  if not lectures.is_empty() { @ties.push(Tie { line: row.line, lab: id, lectures }) }
}

// Returns the lectures of `course` that a tie names, in order.
fn Draft.lectures_of(self, course: CourseId, tie: Tie) -> List<SectionId> {
  claim if succeeds {
    every lecture in result { is_filed_as(@term, lecture, course, :lecture) }
  }

  var lectures = List<SectionId>()
  for name in tie.lectures {
    lecture = @section_ids.get((course, :lecture, unicode.name_key(name)))
      else fail mistake_at(tie.line, "{@term.courses[course].code} has no lecture {name}")
    lectures.push_unique(lecture)
  }

  lectures.sorted()
}

fn Draft.tie(edit self, tie: Tie) {
  if @term.sections[tie.lab].kind is not :lab {
    fail mistake_at(tie.line, "only a lab can be tied to lectures")
  }

  lectures = @lectures_of(@term.sections[tie.lab].course, tie)
  edit lab = @term.sections[tie.lab]
  if not lab.tied_to.is_empty() and lab.tied_to != lectures {
    fail mistake_at(tie.line, "an earlier line ties this lab to different lectures")
  }

  lab.tied_to = lectures
}

pub fn read_term(text: Str, walks: Walks) -> Term {
  claim if succeeds { is_well_filed(result) }

  var draft = Draft {}
  columns = ["course", "kind", "section", "days", "start", "end", "weeks", "building", "lectures"]
  each_row(text, columns, row => draft.add_row(row, walks))
  if draft.term.courses.is_empty() { fail Mistake { message: "it has no classes" } }
  for tie in copy draft.ties { draft.tie(tie) }
  draft.add_other_buildings(walks)
  draft.term
}
