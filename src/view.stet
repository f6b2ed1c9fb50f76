// What the screen shows, and what each key does.
import extra/term_ui as ui
import extra/tui { Color, Style }
import ./app { App }
import ./busy { BusyTime }
import ./explain
import ./grid
import ./plan { Plan, max_courses, sections_of }
import ./rules
import ./tally { Tally }
import ./term { CourseId, SectionId }
import ./wording

const good = Style { color: :green, bold: true }
const bad = Style { color: :red, bold: true }
const muted = Style { dim: true }

const busy_edge: Str = "░"

const course_colors: [Color; max_courses] = [
  :cyan,
  :yellow,
  :green,
  :magenta,
  :blue,
  :numbered(208),
]

// `tally` is for the plan as it stands. After a key changes that, the view is run again.
pub fn show(edit app: App, tally: Tally) {
  ui.intercept_keys(_ => {
    app.notice.clear()
    false
  })

  if ui.is_pressed(:char('a'), help: "add") { app.open_catalog() }
  if ui.is_pressed(:char('b'), help: "busy") { app.open_busy_line() }

  // An Esc that's typed just ahead of these is read as Alt, and what follows mustn't act as keys.
  if ui.is_pressed(:char('a'), mods: :alt) { app.open_catalog() }
  if ui.is_pressed(:char('b'), mods: :alt) { app.open_busy_line() }

  verdict(app.plan, tally)
  ui.row(height: :fill, () => {
    ui.column(width: :percent(45), () => match app.section {
      some(section) => section_list(edit app, section, tally)
      none => course_list(edit app)
    })

    ui.panel("Week", width: :fill, () => {
      ui.canvas((edit frame) => {
        busy_times = grid.BusyTimes { times: app.plan.busy_times(), edge: busy_edge }
        grid.draw(edit frame, app.plan.term, grid_entries(app), busy_times)
      })
    })
  })

  app.assessment.update(app.plan, app.section)
  details(app)
  if app.notice.is_empty() {
    ui.label("")
  } else {
    ui.text(app.notice, style: Style { color: :yellow })
  }

  if ui.is_pressed(:char('p'), help: "print") { app.ask_to_print() }
  if ui.is_pressed(:char('u'), help: "undo") { app.undo() }
  if ui.is_pressed(:char('n'), help: "next student") { app.start_again() }
  if ui.is_pressed(:char('q'), help: "quit") { ui.quit() }
  ui.key_help()
  catalog_dialog(edit app)
  busy_dialog(edit app)
}

fn verdict(plan: Plan, tally: Tally) {
  // This is drawn several times for each key, so it can't afford a search.
  claim rules.conflict never called and rules.busy_conflict never called

  if plan.courses().is_empty() {
    ui.label("Class section picker", style: Style { bold: true })
  } else if plan.offered.is_empty() {
    ui.label("There's no timetable with these choices", style: bad)
  } else if plan.finished() is not none {
    ui.label("The timetable is finished: press p to print it", style: good)
  } else {
    total = match tally {
      :pending => "counting timetables…"
      :counted(counts) => wording.timetables(counts.total)
      :too_many => "too many timetables to count"
    }

    ui.label("These courses can be taken together: {total}", style: good)
  }
}

fn course_list(edit app: App) {
  (courses, times) = (app.plan.courses(), app.plan.busy_times())
  ui.panel("Courses ({courses.size} of {max_courses})", height: :fill, () => {
    if courses.is_empty() { ui.text("Press a to add a course.", style: muted) }
    if app.plan.choices.is_empty() { return }
    app.row = ui.list("courses", courses.size + times.size, app.row, row => {
      if row < courses.size { return course_row(app.plan, courses[row]) }
      time = times[row - courses.size]
      ui.label("{busy_edge} {time.name}  {wording.days_and_hours(time)}")
    })
  })

  if app.selected_busy_time() is some(time) {
    if ui.is_pressed(:enter, help: "change") { app.reopen_busy_line(time) }
    if ui.is_pressed(:char('d'), help: "remove") { app.remove_busy_time(time) }
  } else if not courses.is_empty() {
    if ui.is_pressed(:enter, help: "open") { app.open_course(app.row) }
    if ui.is_pressed(:char('d'), help: "drop") { app.drop_course() }
  }
}

fn course_row(plan: Plan, id: CourseId) {
  ui.row(gap: 1, () => {
    ui.label(plan.term.courses[id].code, style: Style { color: color_of(plan, id) })
    ui.label(plan.term.courses[id].title, width: :fill)
    ui.label(pinned_names(plan, id), style: good)
  })
}

fn pinned_names(plan: Plan, course: CourseId) -> Text {
  pinned = sections_of(plan.term, :course(course)).filter(section => plan.is_pinned(section))
  pinned.map(section => plan.term.sections[section].name).join(" ")
}

fn section_list(edit app: App, selected: SectionId, tally: Tally) {
  course = app.plan.term.sections[selected].course
  sections = app.listed_sections(course)
  ui.panel("{app.plan.term.courses[course].code}  (←→ other courses)", height: :fill, () => {
    row = sections.find(selected) else panic("a course lists all of its sections")
    moved =
      ui.list("sections", sections.size, row, at => section_row(app.plan, sections[at], tally))
    app.section = sections[moved]
  })

  if ui.is_pressed(:enter, help: app.action_on(selected).help) { app.enter_on(selected) }
  if ui.is_pressed(:escape, help: "back") { app.section = none }
  if ui.is_pressed(:left) { app.open_course(app.row - 1) }
  if ui.is_pressed(:right) { app.open_course(app.row + 1) }
}

fn count_for(tally: Tally, section: SectionId) -> Text {
  match tally {
    :counted(counts) if counts.by_section.get(section) is some(count) => wording.with_commas(count)
    :counted(_) | :pending => "…"
    :too_many => "many"
  }
}

fn section_row(plan: Plan, id: SectionId, tally: Tally) {
  section = plan.term.sections[id]
  is_offered = plan.offered.has(id)
  (mark, style) = if plan.is_pinned(id) {
    ("●", if is_offered { good } else { bad })
  } else if is_offered {
    (" ", Style {})
  } else {
    ("×", muted)
  }

  ui.row(gap: 1, () => {
    ui.label("{mark} {section.kind.name[..3]} {section.name}", style: style)
    ui.label(wording.start_times(plan.term, id), style: style, width: :fill)
    ui.label(if is_offered { count_for(tally, id) } else { "shut out" }, style: style)
  })
}

fn color_of(plan: Plan, course: CourseId) -> Color {
  course_colors[plan.courses().find(course) else panic("only picked courses are drawn")]
}

// The grid shows what's settled, and where the selected section would go.
fn grid_entries(app: App) -> List<grid.Entry> {
  plan = app.plan
  settled = plan.settled()
  var entries = settled.map(section => {
    color = color_of(plan, plan.term.sections[section].course)
    grid.Entry { section, edge: "▌", style: Style { color, bold: plan.is_pinned(section) } }
  })

  if app.section is some(section) and not settled.has(section) {
    entries.push(
      if plan.offered.has(section) {
        grid.Entry { section, edge: "?", style: Style { reverse: true } }
      } else {
        grid.Entry { section, edge: "×", style: Style { color: :red, reverse: true } }
      }
    )
  }

  entries
}

// Describes the selected section, busy time or course, or says why there's no timetable.
fn details(app: App) {
  claim rules.conflict never called and rules.busy_conflict never called

  plan = app.plan
  if app.section is some(section) {
    details_panel(wording.section_name(plan.term, section), () => {
      ui.text(wording.schedule(plan.term, section).join("; "))
      if not plan.offered.has(section) {
        explanation(app.assessment.explanation)
      } else if not plan.term.sections[section].tied_to.is_empty() {
        ui.text("Only with {wording.tied_lectures(plan.term, section)}")
      }
    })
  } else if plan.has_no_timetable() {
    details_panel("Why not", () => {
      if app.selected_busy_time() is some(time) { busy_summary(plan, time) }
      explanation(app.assessment.explanation)
    })
  } else if app.selected_busy_time() is some(time) {
    details_panel("Busy time", () => busy_summary(plan, time))
  } else if app.selected_course() is some(course) {
    details_panel(plan.term.courses[course].code, () => course_summary(plan, course))
  }
}

fn busy_summary(plan: Plan, time: BusyTime) {
  ui.text("{time.name}: {wording.busy_schedule(plan.term, time)}")
}

fn course_summary(plan: Plan, course: CourseId) {
  ui.text(plan.term.courses[course].title, style: Style { bold: true })
  sections = sections_of(plan.term, :course(course))
  for kind, rivals in sections.group_by(id => plan.term.sections[id].kind) {
    offered = rivals.filter(id => plan.offered.has(id))
    if offered is [only] {
      state = if plan.is_pinned(only) { "pinned" } else { "the only one left" }
      schedule = wording.schedule(plan.term, only).join("; ")
      ui.text("{kind.name} {plan.term.sections[only].name} ({state}): {schedule}")
    } else {
      ui.text("{offered.size} of {rivals.size} {kind.name}s on offer")
    }
  }
}

// The text scrolls by its own keys, so that the arrows stay with the list.
fn details_panel(title: Str, children: fn()) {
  ui.panel("{title}  ([ ] scroll)", height: :percent(35), () => {
    ui.scroll(title, takes_focus: false, children)
    if ui.is_pressed(:char('[')) { ui.scroll_by(title, -1) }
    if ui.is_pressed(:char(']')) { ui.scroll_by(title, 1) }
  })
}

fn explanation(lines: [explain.Line]) {
  for line in lines {
    match line {
      :cause(text) => ui.text(text, style: bad)
      :evidence(text) => ui.column(padding: (2, 0), () => ui.text(text))
      :remedy(text) => ui.text(text, style: Style { bold: true })
    }
  }
}

fn catalog_dialog(edit app: App) {
  var catalog = copy (app.catalog else return)
  ui.dialog("catalog", "Add a course", width: :fixed(60), height: :percent(70), () => {
    is_submitted = ui.text_input("query", edit catalog.query, placeholder: "Type a code or a title")
    if ui.has_changed("query", catalog.query) { catalog.row = 0 }
    if app.plan.courses().size == max_courses {
      ui.text("A student can take up to {max_courses} courses, so drop one first.", style: bad)
    }

    ui.separator()

    matches = app.courses_matching(catalog.query)
    if matches.is_empty() { ui.label("No course matches.", style: muted) }
    catalog.row = ui.list("matches", matches.size, catalog.row, takes_focus: false, row => {
      course = app.plan.term.courses[matches[row]]
      mark = if app.plan.courses().has(matches[row]) { "✓" } else { " " }
      ui.label("{mark} {course.code}  {course.title}")
    })

    ui.label("Enter add  Esc cancel", style: muted)
    app.catalog = catalog
    if is_submitted and matches.get(catalog.row) is some(course) { app.add_course(course) }
    if ui.is_pressed(:escape) { app.catalog = none }
  })
}

fn busy_dialog(edit app: App) {
  var line = copy (app.busy_line else return)
  ui.dialog("busy", "Busy time", width: :fixed(70), () => {
    ui.label(busy.form)
    is_submitted = ui.text_input("line", edit line.text, placeholder: "Job, Mon Wed, 13:00-17:00")
    ui.separator()
    if line.mistake.is_empty() {
      ui.text("The weeks and the building may be empty or left off.", style: muted)
    } else {
      ui.text(line.mistake, style: bad)
    }

    ui.label("Enter save  Esc cancel", style: muted)
    app.busy_line = line
    if is_submitted { app.enter_busy_line() }
    if ui.is_pressed(:escape) { app.busy_line = none }
  })
}
