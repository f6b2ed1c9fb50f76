// Types into the built program, PROGRAM, on a terminal of its own, and watches what it draws.
import exec
import io
import tasks
import extra/tui

const patience = 30s

pub const up = "\x1b[A"
pub const down = "\x1b[B"
pub const right = "\x1b[C"
pub const end = "\x1b[F"
pub const erase_line = "\x15"

// The keys that add the courses C0 to C5, or six with another prefix.
pub fn adding_six(prefix: Str = "C") -> Text {
  List.filled_by(6, number => "a{prefix}{number}\r").join("")
}

// `screen` is a terminal emulator, which plays the program's output.
pub type Picker { child: exec.Child, screen: tui.Pane }

// Its printer, if it has one, is called desk. Its PATH is just the script's folder, so the only lp
// that it can run is a stand-in.
pub fn start(sections: Str, walks: Str, has_printer: Bool = false) -> Picker {
  program = Env.get("PROGRAM") else panic("PROGRAM isn't set")
  io.save("sections.csv", sections)
  io.save("walks.csv", walks)
  options = exec.Start {
    input: :terminal,
    output: :terminal,
    rows: 24,
    columns: 80,
    settings: [exec.any_env("PATH", io.real_path("."))],
    input_permit: exec.any_input(),
  }

  command: exec.Command = if has_printer {
    "{program} sections.csv walks.csv --printer desk"
  } else {
    "{program} sections.csv walks.csv"
  }

  :started(child) = exec.start(command, options) else panic("it didn't start")
  var picker = Picker { child, screen: tui.Pane.new(80, 24, 0) }
  picker.press("", "add a course")
  picker
}

// Types the keys, and waits for the screen to show `expected`.
pub fn Picker.press(edit self, keys: Str, expected: Str) {
  terminal = Exec.stream(@child, :input) else panic("it has no terminal")
  terminal.add(keys.bytes)
  while not @screen.frame(0).text().contains(expected) {
    output = tasks.limit_waits(patience, () => terminal.next()) catch _ { none }
    _ = @screen.push(output else panic("it didn't show {expected}, but {@screen.frame(0).text()}"))
  }
}

pub fn Picker.quit(take self) { _ = @quit_and_time() }

// Returns the processor time that the program took, which other work on the machine changes less
// than it does the wait.
pub fn Picker.quit_and_time(take self) -> Duration {
  terminal = Exec.stream(@child, :input) else panic("it has no terminal")
  terminal.add("q".bytes)

  // Read to the end, since it can't end while the terminal's buffer is full.
  while tasks.limit_waits(patience, () => terminal.next()) is not none {}
  _ = Exec.wait_without_reaping(@child)
  :ok(user_micros, _, _) = Exec.resource_usage(@child) else panic("its time isn't known")
  if not exec.wait_for_end(@child) is :exited(0) { panic("it didn't end cleanly") }
  Duration.from_ms(user_micros / 1000)
}
