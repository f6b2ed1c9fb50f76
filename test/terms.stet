// What the scripts' terms have in common.

pub const header: Str = "course,kind,section,days,start,end,weeks,building,lectures\n"
pub const days = ["Mon", "Tue", "Wed", "Thu", "Fri"]

pub const example_sections: Str = embed "../example/sections.csv"
pub const example_walks: Str = embed "../example/walks.csv"
pub const no_walks: Str = "from,to,minutes\n"

// Joins every two of the buildings H0, H1 and so on.
pub fn walks_among(buildings: Int, minutes: fn(Int, Int) -> Int) -> Text {
  var rows = copy no_walks
  for from in 0..buildings {
    for to in 0..from { rows.add("H{from},H{to},{minutes(from, to)}\n") }
  }

  rows
}

// The start and end cells of a class, which ends ten minutes before the hour.
pub fn hours(start: Int, length: Int) -> Text { "{start}:00,{start + length - 1}:50" }

// The day, start and end cells of one of the week's hours. Those at 9:00 come first.
pub fn hour_of_week(number: Int) -> Text { "{days[number % 5]},{hours(9 + number / 5, 1)}" }
