import exec { FakeExec, FakeStreams, Script, Scripts }
import system { Disks, FakeDisk, FakeLog }
import tasks

with Fs, Disk, Disks = FakeDisk.new(),
  Exec, Scripts = FakeExec.new(),
  Net = FakeStreams.new(),
  Log = FakeLog.new()

test "a page never replaces another, even if several desks print at once" {
  Fs.files["timetables/timetable-2.txt"] = copy "earlier".bytes
  paths = tasks.map(["Ann", "Bo", "Cy"], page => save(page))
  expect paths.map(path => io.read_text(path)) == ["Ann", "Bo", "Cy"]
  expect Fs.files["timetables/timetable-2.txt"] == "earlier"
}

test "a page only goes to lp if there's a printer" {
  Exec.register("lp", Script {})
  expect print("Ann", none).starts_with("Saved") and Exec.calls.is_empty()
  expect print("Bo", "desk").starts_with("Sent")
  expect Exec.calls == [["lp", "-d", "desk", "./timetables/timetable-2.txt"]]
}

test "if lp fails, it says so, and the page is still saved" {
  Exec.register("lp", Script { code: 1 })
  expect print("Ann", "desk").starts_with("Printing failed")
  expect io.read_text("timetables/timetable-1.txt") == "Ann"
}

test "a page that lp may have queued isn't said to have failed" {
  Exec.register("lp", Script { steps: [:stdout("request id is desk-1"), :sleep(1m)] })
  expect not print("Ann", "desk").contains("failed")
}

test "what's said follows from how lp ended, whatever it wrote on the way" {
  saved = "timetables/timetable-1.txt is saved"
  (script, expected) = each<(Script, Text)>(
    (
      Script { steps: [:stderr("a warning"), :sleep(9s)] },
      "Sent timetables/timetable-1.txt to desk.",
    ),
    (
      Script { code: 1, steps: [:stderr("lp: No such\nprinter.\n")] },
      "Printing failed, but {saved}: lp: No such printer.",
    ),
    (Script { code: 2 }, "Printing failed, but {saved}: lp exited with code 2"),
    (Script { runnable: false }, "Printing failed, but {saved}: lp couldn't be started"),
    (
      Script { steps: [:sleep(11s)] },
      "lp didn't finish, so check desk before printing again. {saved}.",
    ),
  )
  Exec.register("lp", script)
  expect print("Ann", "desk") == expected
}
