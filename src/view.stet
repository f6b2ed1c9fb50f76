// What the screen shows, and what each key does.
import extra/term_ui as ui
import extra/tui { Style }
import ./app { App }
import ./plan { Plan, max_courses }

const good = Style { color: :green, bold: true }
const bad = Style { color: :red, bold: true }
const muted = Style { dim: true }

pub fn show(edit app: App) {
  ui.intercept_keys(_ => {
    app.notice.clear()
    false
  })

  verdict(app.plan)
  course_list(edit app)
  ui.label(app.notice, style: Style { color: :yellow })
  if ui.is_pressed(:char('u'), help: "undo") { app.undo() }
  if ui.is_pressed(:char('n'), help: "next student") { app.start_again() }
  if ui.is_pressed(:char('q'), help: "quit") { ui.quit() }
  ui.key_help()
  catalog_dialog(edit app)
}

fn verdict(plan: Plan) {
  if plan.choices.is_empty() {
    ui.label("Class section picker", style: Style { bold: true })
  } else if plan.offered.is_empty() {
    ui.label("There's no timetable with these choices", style: bad)
  } else {
    ui.label("These courses can be taken together", style: good)
  }
}

fn course_list(edit app: App) {
  courses = app.plan.courses()
  ui.panel("Courses ({courses.size} of {max_courses})", height: :fill, () => {
    if courses.is_empty() { return ui.text("Press a to add a course.", style: muted) }
    app.course_row = ui.list("courses", courses.size, app.course_row, row => {
      course = app.plan.term.courses[courses[row]]
      ui.label("{course.code}  {course.title}")
    })
  })

  if ui.is_pressed(:char('a'), help: "add") { app.open_catalog() }
  if not courses.is_empty() and ui.is_pressed(:char('d'), help: "drop") { app.drop_course() }
}

fn catalog_dialog(edit app: App) {
  var catalog = copy (app.catalog else return)
  ui.dialog("catalog", "Add a course", width: :fixed(60), height: :percent(70), () => {
    is_submitted = ui.text_input("query", edit catalog.query, placeholder: "Type a code or a title")
    if ui.has_changed("query", catalog.query) { catalog.row = 0 }
    ui.separator()

    matches = app.courses_matching(catalog.query)
    if matches.is_empty() { ui.label("No course matches.", style: muted) }
    catalog.row = ui.list("matches", matches.size, catalog.row, takes_focus: false, row => {
      course = app.plan.term.courses[matches[row]]
      mark = if app.plan.courses().has(matches[row]) { "✓" } else { " " }
      ui.label("{mark} {course.code}  {course.title}")
    })

    ui.label("Enter add  Esc cancel", style: muted)
    app.catalog = catalog
    if is_submitted and matches.get(catalog.row) is some(course) { app.add_course(course) }
    if ui.is_pressed(:escape) { app.catalog = none }
  })
}
