// Saves a page where it can be printed from, and sends it to a printer if the adviser named one.
import exec { any_argument }
import io

const folder: Path = "timetables"

// The screen waits for `lp`, which only has to queue the page.
const time_to_queue = 10s

// Each page gets a file of its own, even if advisers at several desks share the folder.
fn save(page: Str) -> Path {
  io.make_folders(folder)
  var number = io.list_names(folder).size
  loop {
    number += 1
    path: Path = "{folder}/timetable-{number}.txt"
    io.save_new(path, page) catch io.Error { reason: :exists, .. } { continue }
    return path
  }
}

// Returns what happened, in words for the adviser.
pub fn print(page: Str, printer: Text?) -> Text {
  path = save(page) catch e { return "Couldn't save the timetable: {e}" }
  name = printer else return "Saved {path.display()}, ready to print."
  run = exec.run(
    "lp -d {any_argument(name)} {any_argument(path)}",
    timeout: time_to_queue,
  ) catch e {
    e.result
  }

  saved = "{path.display()} is saved"
  match run.status {
    :exited(0) => "Sent {path.display()} to {name}."
    :exited(code) => {
      reason = run.error.utf8_lossy().words().list().join(" ")
      "Printing failed, but {saved}: "
        + if reason.is_empty() { "lp exited with code {code}" } else { reason }
    }
    :not_runnable | :failed(_) => "Printing failed, but {saved}: lp couldn't be started"

    // It may have queued the page before it was stopped.
    else => "lp didn't finish, so check {name} before printing again. {saved}."
  }
}
