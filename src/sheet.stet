// Lays out a finished timetable as a page of plain text.
import extra/tui { Frame }
import ./grid
import ./plan { Plan, sections_of }
import ./wording

// This leaves room on one page for the list of sections below it.
const grid_size = (77, 29)

// Returns none unless the plan has exactly one timetable left.
pub fn for_plan(plan: Plan) -> Text? {
  timetable = try plan.finished()
  term = plan.term
  var frame = Frame.new(grid_size)
  grid.draw(edit frame, term, timetable.map(section => grid.Entry { section, edge: "|" }))
  week = frame.text().lines().map(line => line.trim_end()).join("\n")

  var page = "WEEKLY TIMETABLE\n\n{week.trim_end()}\n"
  for id in plan.courses() {
    heading = "{term.courses[id].code}  {term.courses[id].title}"
    page.add("\n{heading.trim_end()}\n")
    for section in sections_of(term, :course(id)).filter(section => timetable.has(section)) {
      name = "{term.sections[section].kind.name} {term.sections[section].name}"
      for line in wording.schedule(term, section) { page.add("  {name.pad_end(11)} {line}\n") }
    }
  }

  page
}
