// Follows the example in README.md, in the built program.
import io
import ./driver { down, right, up }
import ./terms { example_sections, example_walks }

fn main() {
  var picker = driver.start(example_sections, example_walks)
  picker.press("achem\ramath\r", "10 complete timetables")
  picker.press("{up}\r{down}{down}\r", "2 complete timetables")
  picker.press("{right}{down}{down}", "Shut out by pinning CHEM101 lab B1")
  picker.press("{up}\r", "The timetable is finished")
  picker.press("p", "Saved timetables/timetable-1.txt")
  picker.press("bJob, Tue, 13:00-17:00\r", "Job: Tue 13:00-17:00, every week")
  picker.press("p", "Saved timetables/timetable-2.txt")
  picker.quit()

  page = io.read_text("timetables/timetable-1.txt")
  if not page.contains("lecture L3  Tue Thu 09:00-10:20") { panic("it printed {page}") }
  second = io.read_text("timetables/timetable-2.txt")
  if not second.contains("Busy times\n  Job  Tue 13:00-17:00") { panic("it printed {second}") }
}
