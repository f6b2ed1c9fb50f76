// What the screen shows, and what each key does.
import extra/term_ui as ui
import ./app { App }

pub fn show(edit app: App) {
  ui.panel("Courses", height: :fill, () => {
    app.row = ui.list("courses", app.term.courses.size, app.row, row => {
      course = app.term.courses[row]
      ui.label("{course.code}  {course.title}")
    })
  })

  if ui.is_pressed(:char('q'), help: "quit") { ui.quit() }
  ui.key_help()
}
