// Follows the example in README.md, in the built program, and expects what the README shows.
import io
import ./driver { down, right, up }
import ./terms { example_sections, example_walks }

const readme: Str = embed "../README.md"

fn blocks_in_readme() -> List<Text> {
  readme.split_text("```text\n").list()[1..].map(rest => copy rest.cut_text("\n```").0)
}

fn main() {
  [added, pinned, explained, finished, page] = blocks_in_readme() else panic("it has five steps")
  var picker = driver.start(example_sections, example_walks)
  picker.press("achem\ramath\r", added)
  picker.press("{up}\r{down}{down}\r", pinned)
  picker.press("{right}{down}{down}]", explained)
  picker.press("{up}\r", finished)
  picker.press("p", "Saved timetables/timetable-1.txt")
  picker.press("bJob, Tue, 13:00-17:00\r", "Job: Tue 13:00-17:00, every week")
  picker.press("p", "Saved timetables/timetable-2.txt")
  picker.quit()

  first = io.read_text("timetables/timetable-1.txt")
  if first != "{page}\n" { panic("it printed {first}") }
  second = io.read_text("timetables/timetable-2.txt")
  if not second.contains("Busy times\n  Job  Tue 13:00-17:00") { panic("it printed {second}") }
}
