// Writes a term as the two CSV files, in any of the ways that README.md and NOTES.md allow.
import random { Rng }
import unicode
import ./campus { one_of }
import ./load
import ./term { BuildingId, Meeting, Section, Term, Week }

// Writes the term's files and loads them. Its courses and sections may get other ids.
pub fn through_files(term: Term, seed: u32, splits_weeks: Bool = true) -> Term {
  var clerk = Clerk { rng: random.new(seed), splits_weeks }
  walks = load.read_walks(clerk.walks_file(term))
  load.read_term(clerk.sections_file(term), walks)
}

type Clerk { rng: Rng, splits_weeks: Bool, written: Set<Text> = Set() }

// A name keeps the spelling that it first has, so only later ones are in another case.
fn Clerk.spell(edit self, name: Str, within: Str = "") -> Text {
  is_first = not @written.has("{within} {name}")
  @written.add("{within} {name}")
  if is_first { name } else { @any_case(name) }
}

fn Clerk.any_case(edit self, name: Str) -> Text {
  one_of<Text>(edit @rng, [name, unicode.lower(name), " {unicode.upper(name)} "])
}

fn Clerk.list(edit self, take items: List<Text>) -> Text {
  @rng.shuffle(edit items)
  items.join(one_of<Text>(edit @rng, [" ", ",", ", "]))
}

// The columns are in any order, and some rows are repeated.
fn Clerk.file(edit self, header: List<Text>, rows: [List<Text>]) -> Text {
  var order = List.filled_by(header.size, at => at), text = ""
  @rng.shuffle(edit order)
  for row in [header] + rows + @rng.sample(rows, min(rows.size, 2)) {
    text.add(order.map(at => "\"{row[at].replace("\"", "\"\"")}\"").join(","))
    text.add(one_of<Text>(edit @rng, ["\n", "\r\n"]))
  }

  text
}

// It may leave out a walk that's the same as the walk back, or that takes no time in one building.
fn Clerk.walks_file(edit self, term: Term) -> Text {
  var rows = List<List<Text>>()
  for (from, to), minutes in term.walks {
    is_implied = if from == to {
      minutes == 0
    } else {
      from < to and term.walks[(to, from)] == minutes
    }

    if is_implied and @rng.chance(0.7) { continue }
    rows.push([@any_case(term.buildings[from]), @any_case(term.buildings[to]), "{minutes}"])
  }

  @rng.shuffle(edit rows)
  @file(["from", "to", "minutes"], rows)
}

// One row's meetings differ only in their day.
type Row { section: Section, meetings: List<Meeting>, gives_tie: Bool }

fn Clerk.sections_file(edit self, term: Term) -> Text {
  var rows = List<Row>()
  for section in term.sections {
    by_row = if @rng.chance(0.7) {
      section.meetings.group_by(meeting => Meeting { ..meeting, day: :monday }).values()
    } else {
      section.meetings.map(meeting => List.filled(1, meeting))
    }

    for at, meetings in by_row {
      rows.push(Row { section, meetings, gives_tie: at == 0 or @rng.chance(0.5) })
    }
  }

  @rng.shuffle(edit rows)
  header = "course title kind section days start end weeks building room lectures"
  names = header.words().map(name => copy name)
  weeks_column = names.find("weeks") else panic("it's in the header")
  var cells = rows.map(row => @cells(term, row))
  for at, row in reverse rows {
    if not @splits_weeks or @rng.chance(0.5) { continue }

    // A row keeps its place and some of its weeks, and the others go anywhere below it.
    for weeks in @shares_of(row.meetings[0].weeks) {
      cells[at][weeks_column] = weeks.map(week => "{week}").join(" ")
      cells.insert(@rng.between(at + 1, cells.size), cells[at])
    }
  }

  @file(names, cells)
}

// Shares out the weeks among up to four rows. A week may be in two of them.
fn Clerk.shares_of(edit self, weeks: [Week]) -> List<List<Week>> {
  var shares = List.filled(4, List<Week>())
  for week in weeks + @rng.sample(weeks, @rng.below(2)) { shares[@rng.below(4)].push(week) }
  shares.filter(share => not share.is_empty())
}

fn Clerk.cells(edit self, term: Term, row: Row) -> List<Text> {
  (section, meeting) = (row.section, row.meetings[0])
  course = term.courses[section.course]
  title: Text = if @written.has(" {course.code}") { "Not the first row" } else { course.title }
  days = row.meetings.map(same => one_of<Text>(edit @rng, [same.day.label, same.day.name]))
  ties = if row.gives_tie { section.tied_to } else { [] }
  lectures = ties.map(id => @any_case(term.sections[id].name))
  weeks = @ranges(meeting.weeks)
  building = term.buildings[meeting.building]
  [
    @spell(course.code),
    title,
    @any_case(section.kind.name),
    @spell(section.name, within: "{course.code} {section.kind.name}"),
    @list(days),
    @time(meeting.start),
    @time(meeting.end),
    @list(weeks),
    @spell(building),
    @spell(
      meeting.room.name,
      within: "{course.code} {section.kind.name} {section.name} {building}",
    ),
    @list(lectures),
  ]
}

fn Clerk.time(edit self, minute: Int) -> Text {
  "{(minute / 60).zero_pad(@rng.between(1, 2))}:{(minute % 60).zero_pad(2)}"
}

// Each week that's not in a range yet starts one, which may overlap the one before.
fn Clerk.ranges(edit self, weeks: [Week]) -> List<Text> {
  var ranges = List<Text>(), covered = -1
  for first in weeks {
    if first <= covered and @rng.chance(0.8) { continue }
    var last = Int(first)
    while weeks.any(week => week == last + 1) and @rng.chance(0.8) { last += 1 }
    ranges.push(if last == first { "{first}" } else { "{first}-{last}" })
    covered = max(covered, last)
  }

  ranges
}
