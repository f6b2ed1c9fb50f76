// Runs the built program on terms whose labs meet on several days, which are the slowest to count.
import random
import ./driver

const days = ["Mon", "Tue", "Wed", "Thu", "Fri"]

// What a term's labs are like. They take turns at each of `weeks`.
data Labs {
  meetings: Size = 2,
  rooms: Int = 1,
  is_tied: Bool = false,
  weeks: List<Text> = ["1-12"],
}

fn hours(edit rng: random.Rng, length: Int) -> Text {
  start = rng.between(8, 18 - length)
  "{start}:00,{start + length - 1}:50"
}

// Six courses have 6 lecture groups each, and labs at 30 sets of times.
fn sections(seed: u32, labs: Labs) -> Text {
  var rng = random.new(seed), rows = "course,kind,section,days,start,end,weeks,building,lectures\n"
  for course in 0..6 {
    for number in 0..6 {
      when = "{["Mon Wed Fri", "Tue Thu"][rng.below(2)]},{hours(edit rng, 1)}"
      rows.add("C{course},lecture,L{number},{when},1-12,Hall,\n")
    }

    for number in 0..30 {
      ties = if labs.is_tied { "L{number % 6} L{(number + 1) % 6} L{(number + 2) % 6}" } else { "" }
      for at, day in rng.sample(days, labs.meetings) {
        when = "{day},{hours(edit rng, if at == 0 { 2 } else { 1 })}"
        weeks = labs.weeks[number % labs.weeks.size]
        for room in 0..labs.rooms {
          rows.add("C{course},lab,B{number}.{room},{when},{weeks},Hall,{ties}\n")
        }
      }
    }
  }

  rows
}

fn main() {
  kinds = [
    Labs {},
    Labs { meetings: 3 },
    Labs { rooms: 3 },
    Labs { is_tied: true },
    Labs { meetings: 3, weeks: ["1-12", "1-12", "1 3 5", "2 4 6"] },
  ]

  for seed, labs in kinds {
    var picker = driver.start(sections(u32(seed), labs), "from,to,minutes\n")
    picker.press("aC0\raC1\raC2\raC3\raC4\raC5\r", "Courses (6 of 6)")

    // The driver gives up after 30 s.
    picker.press("", "complete timetables")
    picker.quit()
  }
}
