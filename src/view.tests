import ./fixtures

const down = "\x1b[B"
const escape = "\x1b"

// The view, running on the example term with no terminal.
type Desk { app: App, session: ui.Session }

fn Desk.new(size: (Int, Int) = (80, 24)) -> Desk {
  Desk { app: App.new(fixtures.example()), session: ui.Session.new(size) }
}

fn Desk.frame(edit self) -> tui.Frame {
  @session.render((edit provider) => with ui.View = edit provider { show(edit @app) })
}

// Returns the text on the screen after these keys are typed.
fn Desk.press(edit self, keys: Str) -> Text {
  @session.send_keys(keys, uses_alt: false)
  @frame().text()
}

fn Desk.has_choices(self, names: [Str]) -> Bool {
  @app.plan.choices == fixtures.choices_of(@app.plan.term, names)
}

test "courses are found by code or title, and typing doesn't set off shortcuts" {
  var desk = Desk.new()
  expect desk.press("").contains("Press a to add a course.")
  expect desk.press("aqund\r").contains("No course matches.")
  screen = desk.press("{escape}achem\rai calculus\ra{down}{down}\raCHEM101\r")
  expect desk.has_choices(["CHEM101", "MATH101", "CS105"]) and not desk.session.has_quit()
  expect screen.contains("Courses (3 of 6)") and screen.contains("can be taken together")
}

test "a whole code comes before the courses that only contain it" {
  term = fixtures.term_of("AB10,lab,1,Mon,9:00,9:50,1,Near,\nB1,lab,1,Mon,9:00,9:50,1,Near,")
  expect App.new(term).courses_matching(" b1").map(id => Int(id)) == [1, 0]
}

test "it says when courses can't be taken together, until one is dropped" {
  var desk = Desk.new()
  expect desk.press("ageol\ramus\r").contains("There's no timetable")
  expect desk.press("d").contains("can be taken together") and desk.has_choices(["GEOL120"])
}

test "a seventh course is refused" {
  var desk = Desk.new()
  expect desk.press("abio\rachem\racs1\raecon\rahist\ramath\ra").contains("up to 6 courses")
  expect desk.app.catalog is none
}

test "n clears the desk for the next student, and u undoes that too" {
  var desk = Desk.new()
  _ = desk.press("abio\rachem\rn")
  expect desk.has_choices([])
  _ = desk.press("u")
  expect desk.has_choices(["BIO110", "CHEM101"])
  expect desk.press("uuu").contains("nothing to undo") and desk.has_choices([])
}

test "no keys make it panic, at any size" (columns: u8, rows: u8, picks: List<u8>) {
  var desk = Desk.new((columns % 130, rows % 50))
  _ = desk.press("abio\rachem\ramath\raphys\r")
  for pick in picks.first_items(40) {
    events = desk.session.active_events()
    if events.is_empty() { return }
    desk.session.send_event(events[pick % events.size])
    _ = desk.frame()
  }
}
