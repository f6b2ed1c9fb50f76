// A slow and obvious version of the rules, written from SPEC.md, to compare the program with.
import ./search { Choice }
import ./term { Meeting, SectionId, Term }

fn is_taught(class: Meeting, week: Int) -> Bool { class.weeks.any(taught => taught == week) }

// Goes through the student's days, and looks for a class that they can't get to in time.
fn can_be_attended(term: Term, timetable: [SectionId]) -> Bool {
  classes = timetable.flat_map(id => term.sections[id].meetings).sorted_by(class => class.start)
  for at, earlier in classes {
    for later in classes[at + 1..] {
      walk = term.walks.get((earlier.building, later.building)) else panic("a walk is missing")
      if earlier.day == later.day and earlier.end + walk > later.start {
        for week in 0..=53 {
          if is_taught(earlier, week) and is_taught(later, week) { return false }
        }
      }
    }
  }

  true
}

// Any two sections of a course are a lecture and a lab that goes with it.
fn is_paired_properly(term: Term, timetable: [SectionId]) -> Bool {
  timetable.all(id => {
    section = term.sections[id]
    timetable
      .filter(other => other != id and term.sections[other].course == section.course)
      .all(other => {
        term.sections[other].kind != section.kind
          and (section.tied_to.is_empty() or section.tied_to.has(other))
      })
  })
}

// Lists every complete timetable. A pin needn't be in a course that's among the choices.
pub fn timetables(term: Term, choices: [Choice]) -> List<List<SectionId>> {
  pins = Set.of(choices.filter_map(choice => if choice is :pin(id) { id } else { none })).keys()
  var all: List<List<SectionId>> = if can_be_attended(term, pins) { [pins] } else { [] }
  for choice in Set.of(choices) {
    :course(id) = choice else continue
    for options in [term.courses[id].lectures, term.courses[id].labs] {
      if options.is_empty() or options.any(option => pins.has(option)) { continue }
      all = all.flat_map(start => options.map(option => start + [option]))
      all.retain(timetable => can_be_attended(term, timetable))
    }
  }

  all.filter(timetable => is_paired_properly(term, timetable))
}

pub fn allows(term: Term, choices: [Choice]) -> Bool { not timetables(term, choices).is_empty() }
