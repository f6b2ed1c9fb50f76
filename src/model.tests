// A slow and obvious version of the rules, written from SPEC.md, to compare the program with.
import unicode
import ./busy { BusyTime }
import ./search { Choice }
import ./term { BuildingId, Section, SectionId, Term }

// One class on one date, with the rooms that the student may be in. Its times are in minutes from
// the start of week 0.
type Lesson { start: Int, end: Int, building: BuildingId, rooms: List<Text> = [] }

fn lessons(section: Section) -> List<Lesson> {
  var found = List<Lesson>()
  for row in section.meetings {
    for week in row.weeks {
      midnight = (week * 7 + Int(row.day)) * 24 * 60
      (start, end, building) = (midnight + row.start, midnight + row.end, row.building)
      at = found.find_where(it => it.start == start and it.end == end and it.building == building)
        else found.size
      if at == found.size { found.push(Lesson { start, end, building }) }
      found[at].rooms.push_unique(unicode.lower(row.room.name))
    }
  }

  found
}

// There's no walk only if the student is sure to be in one named room for both.
fn walk(term: Term, from: Lesson, to: Lesson) -> Int {
  stays =
    from.building == to.building and from.rooms == to.rooms and from.rooms is [room] and room != ""
  if stays { 0 } else { term.walks[(from.building, to.building)] }
}

// Goes through the student's term, and looks for a class that they can't get to in time.
fn can_be_attended(term: Term, timetable: [SectionId]) -> Bool {
  var diary = timetable.flat_map(id => lessons(term.sections[id]))
  diary.sort_by(lesson => lesson.start)
  for position, earlier in diary {
    for next in diary[position + 1..] {
      // No walk takes more than a day.
      if next.start > earlier.end + 24 * 60 { break }
      if earlier.end + walk(term, earlier, next) > next.start { return false }
    }
  }

  true
}

// Sets each lesson against the busy time on each of its dates. That has no room to stay in.
pub fn leaves_free(term: Term, id: SectionId, busy: BusyTime) -> Bool {
  for lesson in lessons(term.sections[id]) {
    there = busy.building.map(building => Int(term.walks[(lesson.building, building)])) else 0
    back = busy.building.map(building => Int(term.walks[(building, lesson.building)])) else 0
    for week in busy.weeks {
      for day in busy.days {
        midnight = (week * 7 + Int(day)) * 24 * 60
        (start, end) = (midnight + busy.start, midnight + busy.end)
        spare = if lesson.start < start {
          start - lesson.end - there
        } else {
          lesson.start - end - back
        }

        if spare < 0 { return false }
      }
    }
  }

  true
}

fn leaves_all_free(term: Term, id: SectionId, choices: [Choice]) -> Bool {
  choices.all(choice => if choice is :busy(time) { leaves_free(term, id, time) } else { true })
}

// Any two sections of a course are a lecture and a lab that goes with it.
fn is_paired_properly(term: Term, timetable: [SectionId]) -> Bool {
  timetable.all(id => {
    section = term.sections[id]
    timetable
      .filter(other => other != id and term.sections[other].course == section.course)
      .all(other => {
        term.sections[other].kind != section.kind
          and (section.tied_to.is_empty() or section.tied_to.has(other))
      })
  })
}

// Lists every complete timetable. A pin needn't be in a course that's among the choices.
pub fn timetables(term: Term, choices: [Choice]) -> List<List<SectionId>> {
  pins = Set.of(choices.filter_map(choice => if choice is :pin(id) { id } else { none })).keys()
  var all: List<List<SectionId>> = if can_be_attended(term, pins) { [pins] } else { [] }
  all.retain(_ => pins.all(pin => leaves_all_free(term, pin, choices)))
  for choice in Set.of(choices) {
    :course(id) = choice else continue
    for options in [term.courses[id].lectures, term.courses[id].labs] {
      if options.is_empty() or options.any(option => pins.has(option)) { continue }
      free = options.filter(option => leaves_all_free(term, option, choices))
      all = all.flat_map(start => free.map(option => start + [option]))
      all.retain(timetable => can_be_attended(term, timetable))
    }
  }

  all.filter(timetable => is_paired_properly(term, timetable))
}

pub fn allows(term: Term, choices: [Choice]) -> Bool { not timetables(term, choices).is_empty() }

// Returns the choices once a pin has moved to this section, or none if no pin can.
pub fn after_move(term: Term, choices: [Choice], to: SectionId) -> List<Choice>? {
  course = term.courses[term.sections[to].course]
  alike = if course.labs.has(to) { course.labs } else { course.lectures }
  kept = choices.filter(choice => not alike.any(id => id != to and choice == :pin(id)))
  moved = kept + [Choice.pin(to)]
  if kept.size < choices.size and allows(term, moved) { moved } else { none }
}
