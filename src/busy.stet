// A time that a student has to keep free, and how it's read from the line that the adviser types.
import unicode
import ./load { Mistake }
import ./term { BuildingId, Day, Minute, Term, Week }

pub const form: Str = "name, days, start-end, weeks, building"

pub const every_week: List<Week> = List.filled_by(54, week => Week(week))

// Its days and weeks are in order.
pub data BusyTime {
  // It's kept as it was typed, for the adviser to change.
  line: Text,
  name: Text,
  days: List<Day>,
  start: Minute,
  end: Minute,
  weeks: List<Week>,
  building: BuildingId?,
  // This tells apart a student's busy times that are alike in everything else.
  repeat: Size = 0,
} where start < end

fn should_be(what: Str, expected: Str, given: Str) -> Mistake {
  Mistake { message: "The {what} should be like {expected}, not \"{given}\"." }
}

fn parse_hours(value: Str) -> (Minute, Minute)? {
  (start, end) = value.cut('-')
  (try load.parse_time(start.trim()), try load.parse_time((try end).trim()))
}

// A time such as 1:00 is likelier to mean the afternoon than the small hours, so neither is
// guessed.
fn check_clock(typed: Str) {
  if typed.bytes is ['1'..='7', ':', ..] {
    afternoon = "{typed[0] - '0' + 12}{typed[1..]}"
    fail Mistake { message: "Use the 24-hour clock: write {typed} as {afternoon} or 0{typed}." }
  }
}

// As in the term's files, a missing walk is never guessed.
fn read_building(term: Term, name: Str) -> BuildingId {
  key = unicode.name_key(name)
  at = term.buildings.find_where(known => unicode.name_key(known) == key)
    else fail Mistake { message: "The walks have no building called \"{name}\"." }
  building = BuildingId.at(term.buildings, at)
  for section in term.sections {
    for class in section.meetings {
      if term.walks.has((building, class.building)) { continue }
      (from, to) = (term.buildings[building], term.buildings[class.building])
      fail Mistake { message: "There's no walking time between {from} and {to}." }
    }
  }

  building
}

pub fn read(term: Term, line: Str) -> BusyTime {
  tidied = load.tidy(line) else fail Mistake { message: "The line has a control character." }
  parts = tidied.split(',').list()
  if parts.size < 3 { fail Mistake { message: "It needs a name, days and hours." } }

  (name, days_part, hours_part) = (parts[0].trim(), parts[1].trim(), parts[2].trim())
  if name.is_empty() { fail Mistake { message: "The name is empty." } }
  days = load.parse_days(days_part) else fail should_be("days", "Mon Wed", days_part)
  (start, end) = parse_hours(hours_part) else fail should_be("hours", "13:00-17:00", hours_part)
  for typed in hours_part.split('-') { check_clock(typed.trim()) }
  if end <= start {
    fail Mistake { message: "It has to end after it starts, so a night takes two lines." }
  }

  weeks_part = (parts.get(3) else "").trim()
  weeks = if weeks_part.is_empty() {
    copy every_week
  } else {
    load.parse_weeks(weeks_part) else fail should_be("weeks", "1-6 8 10, from 0 to 53", weeks_part)
  }

  // A building's name can have commas of its own.
  place = parts[min(parts.size, 4)..].join(",")
  building = if place.is_blank() { none } else { some(read_building(term, place.trim())) }
  BusyTime { line, name, days: days.sorted_by(day => Int(day)), start, end, weeks, building }
}
