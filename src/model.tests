// A slow and obvious version of the rules, written from SPEC.md, to compare the program with.
import ./search { Choice }
import ./term { Meeting, SectionId, Term }

// Lists when the class begins, in minutes from the start of week 0.
fn starts(class: Meeting) -> List<Int> {
  class.weeks.map(week => (week * 7 + Int(class.day)) * 24 * 60 + class.start)
}

// Goes through the student's term, and looks for a class that they can't get to in time.
fn can_be_attended(term: Term, timetable: [SectionId]) -> Bool {
  classes = timetable.flat_map(id => term.sections[id].meetings)
  diary = List
    .filled_by(classes.size, at => starts(classes[at]).map(start => (start, at)))
    .flat_map(times => times)
    .sorted()
  for position, (start, at) in diary {
    earlier = classes[at]
    end = start + earlier.end - earlier.start
    for (next_start, next) in diary[position + 1..] {
      // No walk takes more than a day.
      if next_start > end + 24 * 60 { break }
      if end + term.walks[(earlier.building, classes[next].building)] > next_start { return false }
    }
  }

  true
}

// Any two sections of a course are a lecture and a lab that goes with it.
fn is_paired_properly(term: Term, timetable: [SectionId]) -> Bool {
  timetable.all(id => {
    section = term.sections[id]
    timetable
      .filter(other => other != id and term.sections[other].course == section.course)
      .all(other => {
        term.sections[other].kind != section.kind
          and (section.tied_to.is_empty() or section.tied_to.has(other))
      })
  })
}

// Lists every complete timetable. A pin needn't be in a course that's among the choices.
pub fn timetables(term: Term, choices: [Choice]) -> List<List<SectionId>> {
  pins = Set.of(choices.filter_map(choice => if choice is :pin(id) { id } else { none })).keys()
  var all: List<List<SectionId>> = if can_be_attended(term, pins) { [pins] } else { [] }
  for choice in Set.of(choices) {
    :course(id) = choice else continue
    for options in [term.courses[id].lectures, term.courses[id].labs] {
      if options.is_empty() or options.any(option => pins.has(option)) { continue }
      all = all.flat_map(start => options.map(option => start + [option]))
      all.retain(timetable => can_be_attended(term, timetable))
    }
  }

  all.filter(timetable => is_paired_properly(term, timetable))
}

pub fn allows(term: Term, choices: [Choice]) -> Bool { not timetables(term, choices).is_empty() }
