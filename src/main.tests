// These tests run the real main on a fake terminal. Time is simulated, so waiting takes no time.
import sockets { FakeSignals }
import system { FakeDisk, FakeEnv, FakeLog, FakeStdin, FakeStdout }
import unix { FakeTerminal }
import extra/tui
import ./fixtures

fn disk_with_example() -> FakeDisk {
  var disk = FakeDisk.new()
  disk.files["sections.csv"] = copy fixtures.example_sections.bytes
  disk.files["walks.csv"] = copy fixtures.example_walks.bytes
  disk
}

with Env = FakeEnv { vars: Map(), arguments: ["sections.csv", "walks.csv"] },
  Fs, Disk = disk_with_example(),
  Log = FakeLog.new(),
  Signals = FakeSignals.new(),
  Stdin = FakeStdin { input: [], stays_open: true },
  Stdout, Console = FakeStdout.new(),
  Terminal = FakeTerminal.new()

// Sends each of these a second after the one before, so that an Esc isn't joined to what follows.
fn type_slowly(bursts: [Str]) {
  run_as_written()  // If the last key were lost, the program would rightly keep running.
  for at, keys in bursts { Stdin.after(1s * (at + 1), keys) }
}

// Returns what the terminal showed just before the program left its screen.
fn last_screen() -> Text {
  var pane = tui.Pane.new(80, 24, 0)
  _ = pane.push(Stdout.out.cut_bytes("\x1b[?1049l").0)
  pane.frame(0).text()
}

test "it says so if there's no terminal" {
  Terminal.attached = false
  expect main() == 1 and Log.lines.any(line => line.contains("can't use the terminal"))
}

test "a mistake in a file is reported with the file's name" {
  run_as_written()
  Fs.files["sections.csv"] = copy "course\n".bytes
  expect main() == 1
  expect Log.lines == [`picker: "sections.csv": line 1: there's no column called kind`]
}

test "a mistake in the walks is reported with that file's name" {
  run_as_written()
  Env.arguments = ["sections.csv", "w.csv"]
  Fs.files["w.csv"] = copy "from,to,minutes\nCurie,Darwin,four\n".bytes
  expect main() == 1
  expect Log.lines
    == ["picker: \"w.csv\": line 2: `minutes` should be a whole number up to 1440, not \"four\""]
}

test "a missing file is reported by its name" {
  run_as_written()
  Env.arguments = ["nope.csv", "walks.csv"]
  expect main() == 1 and Log.lines == [`picker: "nope.csv": no such file or folder`]
}

test "q quits, and the terminal is put back" {
  type_slowly(["amath\r", "q"])
  expect main() == 0 and Terminal.mode is :normal
  expect last_screen().contains("Calculus") and last_screen().contains("3 complete timetables")
}

test "Ctrl-C isn't a success" {
  type_slowly(["\x03"])
  expect main() == 130
}

test "the terminal is put back after SIGTERM" {
  run_as_written()  // If the signal were lost, the program would rightly keep running.
  Signals.after(1s, :term)
  _ = main()
  expect Terminal.mode is :normal and Signals.exit_signal == :term
}

test "a finished timetable is saved, and an unfinished one isn't" {
  type_slowly(["amath\rp", "\r\rp", "q"])
  expect main() == 0 and last_screen().contains("Saved timetables/timetable-1.txt")
  expect io.list_names("timetables") == ["timetable-1.txt"]
  expect io.read_text("timetables/timetable-1.txt").contains("lecture L1  Mon Wed Fri 09:00-09:50")
}

test "it says so if the timetable can't be saved, and carries on" {
  Fs.free_bytes = 0
  type_slowly(["amus\rp", "q"])
  expect main() == 0 and last_screen().contains("Couldn't save the timetable")
}

test "a name that's typed after a, in an open course, saves no page" {
  type_slowly(["amus\r\raphys", "\x1b", "q"])
  expect main() == 0 and not io.exists("timetables")
}

test "a still opens the search if an Esc arrives with it, and so is read as Alt" {
  type_slowly(["amus\r\r", "\x1baphys\r", "q"])
  expect main() == 0 and not io.exists("timetables")
  expect last_screen().contains("Courses (2 of 6)")
}

test "b still opens the line if an Esc arrives with it" {
  type_slowly(["amus\r\r", "\x1bbSquash, Sat, 9:00-10:00\r", "q"])
  expect main() == 0 and last_screen().contains("Squash: Sat 09:00-10:00")
}

test "the line or the search stays open after Alt-Backspace or Alt-D, until Esc" {
  (keys, help) = each(
    ("bSqash\x1b\x7fSquash, Mon", "Enter save"),
    ("aecin\x1b\x7fecon", "Enter add"),
    ("bJob\x1bd", "Enter save"),
  )
  escape = each("", "\x1b")
  type_slowly(["achem\ramath\r", "{keys}{escape}", "\x03"])
  expect main() == 130 and last_screen().contains(": 10 complete timetables")
  expect last_screen().contains(help) == escape.is_empty()
  expect last_screen().contains("Courses (2 of 6)")
}

test "in the list, Alt-D, Alt-N and Alt-Q leave the courses" {
  type_slowly(["achem\ramath\r", each("\x1bd", "\x1bn", "\x1bq"), "\x03"])
  expect main() == 130 and last_screen().contains(": 10 complete timetables")
}

test "a name that's typed again after Alt-Backspace saves no page" {
  type_slowly(["amus\r", "aphus\x1b\x7fphys", "\x03"])
  expect main() == 130 and not io.exists("timetables")
}

// A terminal sends Alt as an Esc before the key, or as a number within the key's own sequence.
fn alt_keys() -> List<Text> {
  List.filled_by(128, code => "\x1b{Char(u8(code))}")
    + ["é", "\x1bq", "\x1b[A", "\x1b[D", "\x1bOC", "\x1b[3~"].map(key => "\x1b{key}")
    + ["1;3A", "1;3D", "3;3~", "13;3u", "27;3u", "113;3u", "99;7u"].map(key => "\x1b[{key}")
}

// This leaves a timetable to print, and the busy time is the one change for `u` to undo.
const music_and_a_job = "amus\rbJob, Sat, 9:00-10:00\r"

fn expect_just_the_job_undone() {
  expect not io.exists("timetables") and last_screen().contains("Undid the last change.")
  expect last_screen().contains("Courses (1 of 6)") and not last_screen().contains("Job")
}

test "no key with Alt changes the choices, prints or quits, whatever is selected" {
  select = each("", "\x1b[A", "\x1b[A\r")
  type_slowly([music_and_a_job + select, each(alt_keys()), "\x1b", "\x1b", "u", "q"])
  expect main() == 0
  expect_just_the_job_undone()
}

test "no key with Alt closes the search or the line, so letters still only type" {
  open = each("aecon", "bGym, Sun, 9:00-10:00", "\r, 3")
  (key, letters) = (each(alt_keys()), "pundq")
  typed: List<Text> = each([key, letters], ["{key}{letters}", "q"])
  type_slowly([music_and_a_job + open, typed[0], typed[1], "\x1b", "u", "q"])
  expect main() == 0
  expect_just_the_job_undone()
}
