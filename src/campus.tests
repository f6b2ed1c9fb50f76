// Draws terms for the other tests. They're built without the loader, so they can be used to judge
// it.
import random { Rng }
import ./busy { BusyTime }
import ./words
import ./term {
  BuildingId, Course, CourseId, Day, Kind, Meeting, Room, Section, SectionId, Term, Week,
}

const building_names: List<Text> = ["Darwin", "Main Hall", "École", "Turing", "Field Station"]

// Lecture groups and labs. They're few enough for the model to list every way to choose them.
const small_sizes: List<(Int, Int)> = [
  (1, 0),
  (3, 0),
  (0, 2),
  (0, 4),
  (1, 3),
  (2, 2),
  (2, 3),
  (3, 2),
]

// Makes `courses` courses in up to five buildings. Some terms are so crowded that they have no
// timetable, and others have hundreds.
pub fn draw(seed: u32, courses: Size = 6, sizes: [(Int, Int)] = small_sizes) -> Term {
  var rng = random.new(seed), term = Term {}
  term.buildings = copy building_names[..rng.between(2, 5)]
  for from: BuildingId, _ in term.buildings {
    for to: BuildingId, _ in term.buildings {
      term.walks[(from, to)] =
        one_of(edit rng, if from == to { [0, 0, 0, 5] } else { [5, 10, 11, 40] })
    }
  }

  hours = one_of(edit rng, [3, 9, 12, 12])
  for _ in 0..courses {
    (lectures, labs) = one_of(edit rng, sizes)
    add_course(edit rng, edit term, lectures, labs, hours)
  }

  term
}

pub fn one_of<T: Copy>(edit rng: Rng, items: [T]) -> T {
  rng.choice(items) else panic("there's something to choose")
}

// Sections are just numbered, so only their course and kind tell them apart.
fn add_course(edit rng: Rng, edit term: Term, lectures: Int, labs: Int, hours: Int) {
  number = term.courses.size
  term.courses.push(Course { code: "Co{number}", title: "Part {number}, \"Basics\"" })
  course = CourseId.at(term.courses, number)
  for at in 0..lectures {
    meetings = draw_meetings(edit rng, term, hours)
    id = add(edit term, Section { course, kind: :lecture, name: "G{at}", meetings })
    term.courses[course].lectures.push(id)
  }

  for at in 0..labs {
    var lab = Section { course, kind: :lab, name: "G{at}" }
    if at > 0 and rng.chance(0.3) {
      // It's held beside the lab before it, in another room.
      beside = term.sections[term.sections.size - 1]
      lab.meetings =
        beside.meetings.map(meeting => Meeting { ..meeting, room: Room("{meeting.room.name}+") })
    } else {
      lab.meetings = draw_meetings(edit rng, term, hours)
    }

    lab.tied_to = term.courses[course].lectures.filter(_ => rng.chance(0.3))
    id = add(edit term, lab)
    term.courses[course].labs.push(id)
  }
}

fn add(edit term: Term, take section: Section) -> SectionId {
  term.sections.push(section)
  SectionId.at(term.sections, term.sections.size - 1)
}

// Classes start within `hours` of 9:00, and many gaps between them are within a minute of a walk.
fn draw_meetings(edit rng: Rng, term: Term, hours: Int) -> List<Meeting> {
  var meetings = List<Meeting>()
  for _ in 0..one_of(edit rng, [1, 1, 1, 1, 1, 1, 2]) {
    start = (9 + rng.below(hours)) * 60 + one_of(edit rng, [0, 0, 0, 30])
    end = start + one_of(edit rng, [49, 50, 50, 55, 60, 110])
    weeks = draw_weeks(edit rng)
    building = BuildingId.at(term.buildings, rng.below(term.buildings.size))
    room = Room(one_of<Text>(edit rng, ["", "101", "Lab A"]))
    days = Day.all[..one_of(edit rng, [5, 5, 5, 7])]
    for day in rng.sample(days, one_of(edit rng, [1, 1, 1, 2])) {
      meetings.push_unique(Meeting { day, start, end, weeks, building, room })
    }
  }

  // Some sections also meet at the same time on another day, with just one thing changed.
  if rng.chance(0.15) {
    free_days = Day.all.filter(day => meetings.all(meeting => meeting.day != day))
    var again = Meeting { ..meetings[0], day: one_of(edit rng, free_days) }
    match rng.below(3) {
      0 => again.room = Room("Annex")
      1 => again.weeks = draw_weeks(edit rng)
      else => again.building = BuildingId.at(term.buildings, rng.below(term.buildings.size))
    }

    meetings.push(again)
  }

  // Some classes have a second room, in weeks of its own.
  if rng.chance(0.15) {
    meetings.push(Meeting { ..meetings[0], room: Room("Overflow"), weeks: draw_weeks(edit rng) })
  }

  // Any that were drawn with the same day, hours and place are one class, with all of their weeks.
  meetings.group_by(meeting => Meeting { ..meeting, weeks: [] }).map((class, same) => {
    Meeting { ..class, weeks: Set.of(same.flat_map(meeting => meeting.weeks)).keys().sorted() }
  })
}

fn draw_weeks(edit rng: Rng) -> List<Week> {
  if rng.chance(0.5) {
    return one_of<List<Week>>(edit rng, [[1, 2, 3, 4, 5, 6], [1, 3, 5], [2, 4, 6], [6, 7, 8]])
  }

  possible: List<Week> = [0, 1, 2, 3, 4, 6, 7, 31, 32, 52, 53]
  rng.sample(possible, rng.between(1, 7)).sorted()
}

// Makes a busy time that's over one of the term's classes, or about a walk before or after it. That
// may be on the other side of midnight.
pub fn draw_busy_time(edit rng: Rng, term: Term, name: Str) -> BusyTime {
  class = one_of(edit rng, one_of(edit rng, term.sections).meetings)
  (gap, length) = (one_of(edit rng, [-30, -1, 0, 3, 4, 5, 10, 14, 15]), rng.between(1, 120))
  from = if rng.chance(0.5) { class.end + gap } else { class.start - gap - length }
  start = from.floor_mod(24 * 60)
  end = min(start + length, 24 * 60)
  day = Day.all[(Int(class.day) + from.floor_div(24 * 60)).floor_mod(7)]
  days = Day.all.filter(other => other == day or rng.chance(0.15))
  weeks = if rng.chance(0.5) { draw_weeks(edit rng) } else { List.filled_by(54, at => Week(at)) }
  at = rng.below(term.buildings.size + 2)
  building = if at < term.buildings.size { some(BuildingId.at(term.buildings, at)) } else { none }
  parts: List<Text> = [
    name,
    days.map(each_day => each_day.name).join(" "),
    "{words.time(start)}-{words.time(end)}",
    if weeks.size == 54 { "" } else { weeks.map(week => "{week}").join(" ") },
    term.buildings.get(at) else "",
  ]

  BusyTime { line: parts.join(", "), name, days, start, end, weeks, building }
}
