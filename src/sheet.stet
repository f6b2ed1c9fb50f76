// Lays out a finished timetable as a page of plain text.
import unicode
import extra/tui { Frame }
import ./grid
import ./plan { Plan, is_only_timetable, sections_of }
import ./search { is_called_for }
import ./term { CourseId, SectionId }
import ./wording

// This leaves room on one page for the list of sections below it.
const grid_size = (77, 29)

// A course, and the sections of it that the student is in.
type Listing { course: CourseId, sections: List<SectionId> }

fn by_course(plan: Plan, timetable: [SectionId]) -> List<Listing> {
  proved require is_only_timetable(plan.term, plan.choices, timetable)

  // Just the timetable's sections are listed, each under its own course, and no pin is left out.
  claim every section: SectionId {
    timetable.has(section) == any listing in result { listing.sections.has(section) }
  }

  claim every listing in result {
    every section in listing.sections { plan.term.sections[section].course == listing.course }
  }

  claim every section: SectionId {
    if plan.choices.has(:pin(section)) {
      any listing in result { listing.sections.has(section) }
    }
  }

  courses = plan.courses()
  listings = courses.map(course => {
    sections = sections_of(plan.term, :course(course)).filter(section => timetable.has(section))
    Listing { course, sections }
  })

  prove every section in timetable {
    any at in 0..courses.size { listings[at].sections.has(section) }
  } by {
    prove any course in courses { is_called_for(plan.term, section, :course(course)) }
  }

  listings
}

// Returns none unless the plan has exactly one timetable left.
pub fn for_plan(plan: Plan) -> Text? {
  claim (result is not none) == (plan.finished() is not none)

  timetable = try plan.finished()
  term = plan.term
  var frame = Frame.new(grid_size)
  times = plan.busy_times()
  entries = timetable.map(section => grid.Entry { section, edge: "|" })
  grid.draw(edit frame, term, entries, grid.BusyTimes { times, edge: "#" })
  week = frame.text().lines().map(line => line.trim_end()).join("\n")

  var page = "WEEKLY TIMETABLE\n\n{week.trim_end()}\n"
  for listing in by_course(plan, timetable) {
    heading = "{term.courses[listing.course].code}  {term.courses[listing.course].title}"
    page.add("\n{heading.trim_end()}\n")
    for section in listing.sections {
      name = "{term.sections[section].kind.name} {term.sections[section].name}"
      for line in wording.schedule(term, section) { page.add("  {name.pad_end(11)} {line}\n") }
    }
  }

  if not times.is_empty() { page.add("\nBusy times\n") }
  name_width = times.map(time => tui.display_width(time.name)).max() else 0
  for time in times {
    page.add("  {unicode.fit(time.name, name_width)}  {wording.busy_schedule(term, time)}\n")
  }

  page
}
