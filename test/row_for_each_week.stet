// Checks that a row for each week takes about as long as one for them all, on a crowded term.
import ./driver { adding_six }
import ./python_random
import ./terms { days, example_walks, header, hours }

const buildings = ["Curie", "Darwin", "Main Hall", "Turing", "Field Station"]

// Six courses have 6 lecture groups and 60 three-hour labs each, all between 9:00 and 14:00, and
// there's no timetable. Each class has a row for each of `weeks_of_rows`.
fn sections(weeks_of_rows: [Text]) -> Text {
  var rng = python_random.new(1), rows = copy header
  for course in 0..6 {
    for (kind, count, length) in [("lecture", 6, 1), ("lab", 60, 3)] {
      for number in 0..count {
        when = "{rng.choice(days)},{hours(rng.randint(9, 14 - length), length)}"
        building = rng.choice(buildings)
        for weeks in weeks_of_rows {
          rows.add("C{course},{kind},S{number},{when},{weeks},{building},\n")
        }
      }
    }
  }

  rows
}

fn time_to_explain(weeks_of_rows: [Text]) -> Duration {
  var picker = driver.start(sections(weeks_of_rows), example_walks)
  picker.press(adding_six(), "Why not")
  picker.quit_and_time()
}

fn main() {
  whole = time_to_explain(["1-12"])
  split = time_to_explain(List.filled_by(12, at => "{at + 1}"))
  if split >= whole * 2 + 1s {
    panic("{split} with a row for each week, and {whole} without")
  }
}
