// A slow and obvious version of the rules, written from SPEC.md, to compare the program with.
import ./search { Choice }
import ./term { Meeting, SectionId, Term }

fn is_taught(class: Meeting, week: Int) -> Bool { class.weeks.any(taught => taught == week) }

// Goes through the student's days, and looks for a class that they can't get to in time.
fn can_be_attended(term: Term, timetable: [SectionId]) -> Bool {
  classes = timetable.flat_map(id => term.sections[id].meetings).sorted_by(class => class.start)
  for at, earlier in classes {
    for later in classes[at + 1..] {
      walk = term.walks.get((earlier.building, later.building)) else panic("a walk is missing")
      if earlier.day == later.day and earlier.end + walk > later.start {
        for week in 0..=53 {
          if is_taught(earlier, week) and is_taught(later, week) { return false }
        }
      }
    }
  }

  true
}

fn is_paired_properly(term: Term, timetable: [SectionId]) -> Bool {
  timetable.all(id => {
    ties = term.sections[id].tied_to
    ties.is_empty() or ties.any(lecture => timetable.has(lecture))
  })
}

// Lists every complete timetable. Each pin has to be in a course that's among the choices.
pub fn timetables(term: Term, choices: [Choice]) -> List<List<SectionId>> {
  var all: List<List<SectionId>> = [[]]
  for choice in choices {
    :course(id) = choice else continue
    for options in [term.courses[id].lectures, term.courses[id].labs] {
      if options.is_empty() { continue }
      all = all.flat_map(start => options.map(option => start + [option]))
      all.retain(timetable => can_be_attended(term, timetable))
    }
  }

  pins = choices.filter_map(choice => if choice is :pin(id) { id } else { none })
  all.filter(timetable => is_paired_properly(term, timetable) and pins.all(id => timetable.has(id)))
}
