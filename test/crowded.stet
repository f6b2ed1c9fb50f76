// Runs the built program on terms where it's slow work to show that something doesn't fit.
import random
import ./driver { adding_six, down, up }
import ./terms { header, hour_of_week }

const buildings = 8

fn walks() -> Text {
  terms.walks_among(buildings, (from, to) => 3 + from * to % 13)
}

// Six courses need twelve classes, and have only eleven hours. C5's labs are each in `rooms` rooms.
fn sections(rooms: Int) -> Text {
  var rng = random.new(1), rows = copy header
  for course in 0..6 {
    for time in 0..11 {
      when = "{hour_of_week(time)},1-12"
      rows.add("C{course},lecture,L{time},{when},H{rng.below(buildings)},\n")
      building = rng.below(buildings)
      for room in 0..if course == 5 { rooms } else { 1 } {
        rows.add("C{course},lab,B{time}.{room},{when},H{building},\n")
      }
    }
  }

  rows
}

// The driver gives up after 30 s, which is enough to do the work a few times, but not hundreds.
fn main() {
  // Keys that leave the explanation as it is don't wait for it again.
  var picker = driver.start(sections(rooms: 1), walks())
  picker.press(adding_six(), "To get a timetable, drop C5")
  picker.press("{"{up}{down}".repeat(50)}d", "Dropped C5")
  picker.quit()

  // Only the lab on Saturday fits, and the other 1,100 are shut out for the same few reasons.
  picker = driver.start(sections(rooms: 100) + "C5,lab,S,Sat,9:00,9:50,1-12,H0,\n", walks())
  picker.press(adding_six(), "lab S (the only one left)")
  picker.quit()

  // A pin can't move from that lab, and Enter doesn't search to find that out again.
  picker = driver.start(sections(rooms: 1) + "C5,lab,S,Sat,9:00,9:50,1-12,H0,\n", walks())
  picker.press("{adding_six()}\r{down.repeat(11)}\r", "Pinned C5 lab S")
  picker.press("{down}\r", "C5 lab B0.0 is shut out, so it can't be pinned.")
  picker.press("{"\r".repeat(200)}{up}\r", "Unpinned C5 lab S")
  picker.quit()

  // A job takes that lab. The other eleven busy times aren't each let off by a search of their own.
  picker = driver.start(sections(rooms: 1) + "C5,lab,S,Sat,9:00,9:50,1-12,H0,\n", walks())
  picker.press("{"bRest, Sun, 9:00-10:00, , H1\r".repeat(11)}", "Rest: Sun")
  picker.press(adding_six(), "lab S (the only one left)")
  picker.press("bJob, Sat, 9:00-10:00\r", "keeping Job")
  picker.quit()
}
