// Runs the built program on a large university's term: 3,000 courses in 100 buildings.
import random
import ./driver { adding_six, down, end, erase_line }
import ./terms { days, header, hour_of_week, hours }

const buildings = 100

fn walks() -> Text {
  terms.walks_among(buildings, (from, to) => 2 + (from + to) % 14)
}

// Each lecture group meets on two days, and each lab on one, at any hour.
fn scattered_course(edit rng: random.Rng, code: Str, lectures: Int, labs: Int) -> Text {
  var rows = ""
  for number in 0..lectures {
    first_day = rng.below(5)
    for day in [first_day, (first_day + 1 + rng.below(4)) % 5] {
      hour = 8 + rng.below(10)
      rows.add(
        "{code},lecture,L{number},{days[day]},{hours(hour, 1)},1-12,H{rng.below(buildings)},\n"
      )
    }
  }

  for number in 0..labs {
    (day, hour) = (days[rng.below(5)], 8 + rng.below(10))
    weeks = ["1-12", "1 3 5 7 9 11", "2 4 6 8 10 12"][rng.below(3)]
    rows.add("{code},lab,B{number},{day},{hours(hour, 2)},{weeks},H{rng.below(buildings)},\n")
  }

  rows
}

// There's a lecture and a lab at each of the week's first 16 hours.
fn even_course(code: Str) -> Text {
  var rows = ""
  for time in 0..16 {
    when = "{hour_of_week(time)},1-12,H0,"
    rows.add("{code},lecture,L{time},{when}\n{code},lab,B{time},{when}\n")
  }

  rows
}

fn sections() -> Text {
  var rng = random.new(1), rows = copy header
  for number in 0..6 {
    rows.add(even_course("EVEN{number}"))
    rows.add(scattered_course(edit rng, "HUGE{number}", 20, 100))
  }

  for number in 12..3000 { rows.add(scattered_course(edit rng, "C{number}", 2, 6)) }
  rows
}

fn main() {
  var picker = driver.start(sections(), walks())

  // Counting these would take minutes, but keys are answered meanwhile.
  picker.press(adding_six("HUGE"), "Courses (6 of 6)")
  picker.press("\r\r", "Pinned HUGE5 lecture L0")
  picker.press("", "counting timetables…")

  // So are they with twelve busy times, each on every day and with walks of its own.
  for number in 0..12 {
    picker.press(
      "bJob{number}, {days.join(" ")} Sat Sun, 19:{number + 10}-23:00, , H{number}\r",
      "Job{number}: Mon",
    )
  }

  picker.press("\r{erase_line}Job, {days.join(" ")}, 0:00-24:00\r", "There's no timetable")
  picker.press("d", "counting timetables…")

  // Once a lab is pinned too, the other lectures are listed just below it.
  picker.press("aHUGE5\r\r{down}\r", "Pinned HUGE5 lab")
  picker.press("{down}\r", "Moved the pin from HUGE5 lecture L0 to L1.")

  // The selection follows a moved pin from the end of the list to its top.
  picker.press("{end}\r", "● lab B99")

  // A new question interrupts that count. Twelve classes go in 16 hours in 16! / 4! ways.
  picker.press("n{adding_six("EVEN")}", "871,782,912,000 complete timetables")
  picker.press("\r", "54,486,432,000")

  // Without Monday there are 12 hours for them, and so 12! ways.
  picker.press("bJob, Mon, 0:00-24:00\r", "479,001,600 complete timetables")

  // Quitting doesn't wait for a count either.
  picker.press("n{adding_six("HUGE")}", "HUGE5")
  picker.quit()
}
