// Checks that labs that meet twice a week are counted exactly, and within ten seconds.
import ./driver { adding_six, down }
import ./python_random { Rng }
import ./terms { days, example_walks, header, hours }

// The cells of a class from its days on.
fn class_on(edit rng: Rng, its_days: Str, length: Int) -> Text {
  "{its_days},{hours(rng.randint(8, 18 - length), length)},1-12,Curie,"
}

// Six courses have 6 lecture groups each. Each lab has two hours on one day, and one on another.
fn sections(labs: Int) -> Text {
  var rng = python_random.new(1), rows = copy header
  for course in 0..6 {
    for number in 0..6 {
      its_days = rng.choice(["Mon Wed Fri", "Tue Thu"])
      rows.add("C{course},lecture,S{number},{class_on(edit rng, its_days, 1)}\n")
    }

    for number in 0..labs {
      for at, day in rng.sample(days, 2) {
        rows.add("C{course},lab,S{number},{class_on(edit rng, day, if at == 0 { 2 } else { 1 })}\n")
      }
    }
  }

  rows
}

fn main() {
  var picker = driver.start(sections(labs: 20), example_walks)
  picker.press(adding_six(), "11,289,405")
  picker.quit()

  // These are the total, and the counts of a lecture and a lab of C5.
  picker = driver.start(sections(labs: 30), example_walks)
  picker.press(adding_six(), "174,043,817")
  picker.press("\r", "22,260,526")
  picker.press(down.repeat(6), "2,935,472")
  time = picker.quit_and_time()
  if time >= 10s { panic("{time} to count 30 labs that meet twice") }
}
