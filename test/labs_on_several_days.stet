// Runs the built program on terms whose labs meet on several days, which are the slowest to count.
import random
import ./driver { adding_six }
import ./terms { days, header, no_walks }

// What a term's labs are like. They take turns at each of `weeks`.
data Labs {
  meetings: Size = 2,
  rooms: Int = 1,
  is_tied: Bool = false,
  weeks: List<Text> = ["1-12"],
}

fn any_hours(edit rng: random.Rng, length: Int) -> Text {
  terms.hours(rng.between(8, 18 - length), length)
}

// Six courses have 6 lecture groups each, and labs at 30 sets of times.
fn sections(seed: u32, labs: Labs) -> Text {
  var rng = random.new(seed), rows = copy header
  for course in 0..6 {
    for number in 0..6 {
      when = "{["Mon Wed Fri", "Tue Thu"][rng.below(2)]},{any_hours(edit rng, 1)}"
      rows.add("C{course},lecture,L{number},{when},1-12,Hall,\n")
    }

    for number in 0..30 {
      ties = if labs.is_tied { "L{number % 6} L{(number + 1) % 6} L{(number + 2) % 6}" } else { "" }
      for at, day in rng.sample(days, labs.meetings) {
        when = "{day},{any_hours(edit rng, if at == 0 { 2 } else { 1 })}"
        weeks = labs.weeks[number % labs.weeks.size]
        for room in 0..labs.rooms {
          rows.add("C{course},lab,B{number}.{room},{when},{weeks},Hall,{ties}\n")
        }
      }
    }
  }

  rows
}

fn main() {
  kinds = [
    Labs {},
    Labs { meetings: 3 },
    Labs { rooms: 3 },
    Labs { is_tied: true },
    Labs { meetings: 3, weeks: ["1-12", "1-12", "1 3 5", "2 4 6"] },
  ]

  for seed, labs in kinds {
    var picker = driver.start(sections(u32(seed), labs), no_walks)
    picker.press(adding_six(), "Courses (6 of 6)")

    // The driver gives up after 30 s.
    picker.press("", "complete timetables")
    picker.quit()
  }
}
