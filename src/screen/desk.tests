// What the screen's tests share: a desk that runs the view with no terminal, and ways to read it.
import extra/term_ui as ui
import extra/tui
import /src/app { App }
import /src/fixtures
import /src/search { Choice }
import /src/tally { Tally, tally_of }
import /src/term { SectionId, Term }
import /src/view

pub const up = "\x1b[A"
pub const down = "\x1b[B"
pub const right = "\x1b[C"
pub const left = "\x1b[D"
pub const home = "\x1b[H"
pub const escape = "\x1b"
pub const erase_line = "\x15"

pub const adding_chem_and_math = "achem\ramath\r"
pub const adding_six = "achem\ramath\rabio\racs1\raecon\raphys\r"

pub fn adding_every_course(term: Term) -> Text {
  term.courses.map(course => "a{course.code}\r").join("")
}

// On a screen of this size, an explanation's lines stay whole.
pub const wide = (200, 40)

// If `tally` is set, it's shown in place of the real one.
pub data Desk { app: App, session: ui.Session, tally: Tally? }

pub fn Desk.new(
  take loaded: Term = fixtures.example(),
  size: (Int, Int) = (80, 24),
  take tally: Tally? = none,
) -> Desk {
  Desk { app: App.new(loaded), session: ui.Session.new(size), tally }
}

pub fn Desk.frame(edit self) -> tui.Frame {
  @session.render((edit provider) => {
    counted = @tally else tally_of(@app.plan.term, @app.plan.offered)
    with ui.View = edit provider { view.show(edit @app, counted) }
  })
}

// Returns the text on the screen after these keys are typed. Each Esc is a key of its own.
pub fn Desk.press(edit self, keys: Str) -> Text {
  @session.send_keys(keys, uses_alt: false)
  @frame().text()
}

pub fn Desk.add_busy_time(edit self, line: Str) -> Text { @press("b{line}\r") }

// Opens the course in this row of the list, from the list or from another course.
pub fn Desk.open_course(edit self, row: Int) -> Text {
  @press("{escape}{home}{down.repeat(row)}\r")
}

// Opens the course of a section such as "CHEM101 B2", and selects that section, all by keys.
pub fn Desk.select(edit self, name: Str) -> Text {
  id = fixtures.section(@app.plan.term, name)
  course = @app.plan.term.sections[id].course
  _ = @open_course(@app.plan.courses().find(course) else panic("{name}'s course isn't picked"))
  @press(down.repeat(@app.listed_sections(course).find(id) else panic("{name} isn't listed")))
}

pub fn Desk.enter_on(edit self, name: Str) -> Text {
  _ = @select(name)
  @press("\r")
}

// Picks up to six courses, and then presses keys that may open, pin, drop or undo any of them.
pub fn Desk.wander(edit self, courses: u8, picks: [u8]) {
  for course in @app.plan.term.courses.map(course => copy course.code).first_items(courses % 7) {
    _ = @press("a{course}\r")
  }

  for pick in picks.first_items(10) {
    _ = @press(["\r", "\r", "\r", down, down, left, right, escape, "\t", "d", "u"][pick % 11])
  }
}

// Returns the text of the selected row.
pub fn Desk.selected(edit self) -> Text { ui.highlighted_text(@frame()) }

pub fn Desk.has_choices(self, names: [Str]) -> Bool {
  @app.plan.choices == fixtures.choices_of(@app.plan.term, names)
}

// The student's choices, the number of changes that can be undone, and where the adviser is.
pub fn Desk.state(self) -> (List<Choice>, Size, Size, SectionId?) {
  (@app.plan.choices, @app.history.size, @app.row, @app.section)
}

// Whether a line of the screen has these words in a row, however they're spaced.
pub fn has_row(screen: Str, words: Str) -> Bool {
  screen.lines()
    .any(line => " {line.replace("│", " ").words().list().join(" ")} ".contains(" {words} "))
}

// Turns generated bytes into up to 20 printable letters.
pub fn printable(letters: [u8]) -> Text {
  Text.from_chars(letters.first_items(20).map(letter => Char(' ' + letter % 95)))
}
