// Where and when an explanation is shown. explain.tests checks its words.
import random
import /src/campus
import /src/explain
import ./desk {
  Desk, adding_chem_and_math, adding_every_course, down, erase_line, escape, has_row, left, right,
  wide,
}

test "it says when courses can't be taken together, until one is dropped" {
  var desk = Desk.new()
  expect desk.press("ageol\ramus\r").contains("There's no timetable")
  expect desk.press("").contains("No timetable allows taking MUS115 and GEOL120.")
  expect desk.press("d").contains("can be taken together") and desk.has_choices(["GEOL120"])
}

test "a section that's shut out is explained, and a long explanation scrolls" {
  var desk = Desk.new()
  _ = desk.press("amath\rachem\r")
  _ = desk.enter_on("CHEM101 B1")
  screen = desk.select("MATH101 L1")
  expect screen.contains("Shut out by pinning CHEM101 lab B1") and not screen.contains("To get it")
  expect desk.press("]]]").contains("To get it back, unpin CHEM101 lab B1.")
}

test "an explanation scrolls back to where it was" {
  var desk = Desk.new()
  _ = desk.press(adding_chem_and_math)
  _ = desk.enter_on("CHEM101 B1")
  before = desk.select("MATH101 L1")
  expect desk.press("]]]").contains("To get it back, unpin CHEM101 lab B1.")
  expect desk.press("[[[") == before
}

test "busy times with the same name and hours are each a cause, with their own weeks" {
  var desk = Desk.new(size: wide)
  _ = desk.press("amus\r")
  for weeks in ["1-3", "7 9"] { _ = desk.add_busy_time("Job, Mon, 10:00-12:00, {weeks}") }
  screen = desk.select("MUS115 L1")
  expect screen.count("Shut out by") == 2
  for weeks in ["1-3", "7, 9"] {
    expect has_row(screen, "clashes with Job (10:00-12:00) on Mon in weeks {weeks}.")
  }

  expect has_row(
    screen,
    "To get it back, remove Job (Mon 10:00-12:00, weeks 1-3) and remove Job (Mon 10:00-12:00, "
      + "weeks 7, 9).",
  )
}

test "the explanation on the screen is never a stale one" (seed: u32, picks: List<u8>) {
  term = campus.draw(seed, courses: 4)
  var desk = Desk.new(term, tally: :pending)
  _ = desk.press(adding_every_course(term))
  var rng = random.new(seed)
  for _ in 0..seed % 3 {
    _ = desk.add_busy_time(campus.draw_busy_time(edit rng, desk.app.plan.term, "Job").line)
  }

  for pick in picks.first_items(20) {
    _ = desk.press(["\r", "\r", down, down, left, right, escape, "d", "u"][pick % 9])
    if desk.app.busy_line is not none {
      _ = desk.press(
        "{erase_line}{campus.draw_busy_time(edit rng, desk.app.plan.term, "Job").line}\r"
      )
    }

    (plan, shown) = (desk.app.plan, desk.app.assessment.explanation)
    if desk.app.section is some(id) {
      expect shown
        == if plan.offered.has(id) {
          []
        } else {
          explain.why_shut_out(plan, id, plan.blockers_of(id))
        }
    } else if plan.offered.is_empty() and not plan.courses().is_empty() {
      expect shown == explain.why_no_timetable(plan)
    }
  }
}
