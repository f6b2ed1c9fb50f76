// Prints from the built program, to a stand-in for an lp that answers in Latin-1.
import file_details
import io
import ./driver
import ./terms { header, no_walks }

fn main() {
  io.save("lp", "#!/bin/sh\nprintf 'B\\374ro-1'\n")
  file_details.chmod("lp", 0o755)

  var picker = driver.start("{header}A,lab,1,Mon,9:00,9:50,1,X,\n", no_walks, has_printer: true)
  picker.press("a\rp", "Sent timetables/timetable-1.txt to desk.")
  picker.quit()
}
