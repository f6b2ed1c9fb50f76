// Terms for the other tests to use.
import random
import ./busy
import ./campus
import ./load
import ./plan { Plan }
import ./search { Choice }
import ./term { CourseId, SectionId, Term }

pub const example_sections: Str = embed "../example/sections.csv"
pub const example_walks: Str = embed "../example/walks.csv"

pub fn example() -> Term { example_with("") }

pub fn example_with(more_walks: Str) -> Term {
  load.read_term(example_sections, load.read_walks(example_walks + more_walks))
}

// The example, with a row of MUS115's lecture for each of these weeks, buildings and rooms.
pub fn example_with_music(rows: [Str]) -> Term {
  start = "MUS115,Music Theory,lecture,L1,Mon Wed,10:00,10:50"
  sections = example_sections.replace(
    "{start},1-12,Main Hall,Recital Room,\n",
    rows.map(row => "{start},{row},\n").join(""),
  )
  load.read_term(sections, load.read_walks(example_walks))
}

// The example, with each row split into a row for each of its weeks.
pub fn example_by_week() -> Term {
  lines = example_sections.lines()
  var rows = "{lines[0]}\n"
  for line in lines[1..] {
    cells = line.split(',').list()
    for week in load.parse_weeks(cells[7]) else panic("that's the column of weeks") {
      rows.add("{cells[..7].join(",")},{week},{cells[8..].join(",")}\n")
    }
  }

  load.read_term(rows, load.read_walks(example_walks))
}

pub const library_walks: Str = """
  Library,Main Hall,11
  Library,Curie,3
  Library,Darwin,3
  Library,Turing,3
  Library,Field Station,3

  """

// Makes a term from rows that have these columns. Far is 15 minutes from Near, and 5 minutes back.
pub fn term_of(rows: Str) -> Term {
  load.read_term(
    "course,kind,section,days,start,end,weeks,building,lectures\n{rows}",
    load.read_walks("from,to,minutes\nNear,Far,15\nFar,Near,5\n"),
  )
}

// The same, with rooms. A walk within Curie takes 5 minutes, and one to or from Darwin takes 4.
pub fn term_with_rooms(rows: Str) -> Term {
  load.read_term(
    "course,kind,section,days,start,end,weeks,building,room,lectures\n{rows}",
    load.read_walks("from,to,minutes\nCurie,Curie,5\nCurie,Darwin,4\n"),
  )
}

// Finds a section by a name such as "CHEM101 B2".
pub fn section(term: Term, name: Str) -> SectionId {
  at = term.sections.find_where(
    section => "{term.courses[section.course].code} {section.name}" == name
  )
  SectionId.at(term.sections, at else panic("there's no section {name}"))
}

// Finds choices by names such as "CHEM101" for a course, "CHEM101 B2" for a pin, and
// "Job, Tue, 13:00-17:00" for a busy time.
pub fn choices_of(term: Term, names: [Str]) -> List<Choice> {
  names.map(name => match term.courses.find_where(course => course.code == name) {
    some(at) => Choice.course(CourseId.at(term.courses, at))
    none if name.contains(",") => Choice.busy(busy.read(term, name))
    none => Choice.pin(section(term, name))
  })
}

pub fn every_course(term: Term) -> List<Choice> {
  List.filled_by(term.courses.size, at => Choice.course(CourseId.at(term.courses, at)))
}

fn random_class(edit rng: random.Rng, hours: u8 = 4) -> Text {
  days = ["Mon", "Tue", "Wed", "Mon Wed", "Thu Tue"][rng.below(5)]
  hour = 9 + rng.below(hours)
  end = ["{hour}:50", "{hour}:55", "{hour + 1}:00", "{hour + 1}:45"][rng.below(4)]
  weeks = ["1-4", "1-4", "1 3", "2 4", "3-4"][rng.below(5)]
  "{days},{hour}:00,{end},{weeks},{["Near", "Far"][rng.below(2)]}"
}

// Makes up to four small courses, which are crowded enough that some can't be taken together.
pub fn random_term(seed: u32) -> Term {
  var rng = random.new(seed), rows = ""
  for course in 0..=rng.below(4) {
    lectures = rng.below(4)
    for lecture in 0..lectures {
      for _ in 0..=rng.below(5) / 4 {
        rows.add("C{course},lecture,L{lecture},{random_class(edit rng)},\n")
      }
    }

    for lab in 0..rng.below(4) + if lectures == 0 { 1 } else { 0 } {
      var ties = ""
      for lecture in 0..lectures {
        if rng.below(3) == 0 { ties.add("L{lecture} ") }
      }

      rows.add("C{course},lab,B{lab},{random_class(edit rng)},{ties}\n")
    }
  }

  term_of(rows)
}

// Makes three courses that are spread over the day, and usually leave dozens of timetables.
pub fn roomy_term(seed: u32) -> Term {
  var rng = random.new(seed), rows = ""
  for course in 0..3 {
    for lecture in 0..3 {
      rows.add("C{course},lecture,L{lecture},{random_class(edit rng, 9)},\n")
    }

    for lab in 0..3 {
      ties = ["", "", "L0", "L1 L2"][rng.below(4)]
      rows.add("C{course},lab,B{lab},{random_class(edit rng, 9)},{ties}\n")
    }
  }

  term_of(rows)
}

// Makes three courses whose labs are within a walk of midnight, in and around a weekend.
pub fn night_term(seed: u32) -> Term {
  var rng = random.new(seed), rows = ""
  for course in 0..3 {
    for _ in 0..3 {
      day = ["Sat", "Sun", "Mon", "Tue"][rng.below(4)]
      hours = ["23:00,23:55", "23:00,24:00", "0:00,0:50", "0:10,0:50"][rng.below(4)]
      weeks = ["1-4", "1 3", "2 4", "0 53"][rng.below(4)]
      building = ["Near", "Far"][rng.below(2)]
      rows.add("C{course},lab,B{rng.below(3)},{day},{hours},{weeks},{building},\n")
    }
  }

  term_of(rows)
}

// Makes three courses whose classes follow each other through a few rooms, by day and at midnight.
// Many have a second row, which is like the first in all but one or two things.
pub fn rooms_term(seed: u32) -> Term {
  columns: List<List<Text>> = [
    ["Sun", "Mon", "Tue"],
    ["0:00,9:00", "9:00,10:00", "10:00,11:00", "10:00,10:55", "11:00,24:00"],
    ["1-4", "1-4", "1 3", "2 4"],
    ["Curie", "Curie", "Curie", "Curie", "Curie", "Darwin"],
    ["Lab A", "Lab A", "lab a", "LAB A", "Lab B", ""],
  ]

  var rng = random.new(seed), rows = ""
  for course in 0..3 {
    for section in ["lecture,L0", "lecture,L1", "lab,B0", "lab,B1"] {
      var cells = columns.map(column => campus.one_of(edit rng, column))
      for _ in 0..=rng.below(2) {
        rows.add("C{course},{section},{cells.join(",")},\n")
        for at in [rng.below(5), 4] { cells[at] = campus.one_of(edit rng, columns[at]) }
      }
    }
  }

  term_with_rooms(rows)
}

// Makes one of the kinds of term above, or a small campus.
pub fn any_term(seed: u32) -> Term {
  match seed % 5 {
    0 => random_term(seed)
    1 => roomy_term(seed)
    2 => night_term(seed)
    3 => rooms_term(seed)
    else => campus.draw(seed, courses: 4)
  }
}

// Makes two courses of one lecture each, whose day, hours, building or room may change every week.
// Many of the hours share just a start or an end, and some weeks have two rows.
pub fn changing_term(seed: u32) -> Term {
  var rng = random.new(seed), rows = ""
  by_day: List<Text> = ["Mon,9:00,10:00", "Mon,9:30,10:00", "Mon,10:00,11:00", "Mon,10:00,10:30"]
  by_night: List<Text> = ["Sun,22:00,24:00", "Sun,23:00,24:00", "Mon,0:00,1:00", "Mon,0:00,2:00"]
  others: List<Text> = [
    "Mon,9:00,9:58", "Mon,10:02,11:00", "Tue,9:00,10:00", "Mon,22:00,24:00", "Tue,0:00,1:00",
  ]
  columns: List<List<Text>> = [
    campus.one_of(edit rng, [by_day, by_night]) + rng.sample(others, 2),
    ["Curie", "Darwin"],
    ["Lab A", "Lab B", ""],
  ]

  for course in 0..2 {
    var cells = columns.map(column => campus.one_of(edit rng, column))
    for row in 1..=12 {
      week = if rng.chance(0.15) { row - 1 } else { row }
      rows.add("C{course},lecture,L0,{cells[0]},{week},{cells[1]},{cells[2]},\n")
      at = rng.below(columns.size)
      cells[at] = campus.one_of(edit rng, columns[at])
    }
  }

  term_with_rooms(rows)
}

// Chooses every course, and pins up to three sections, whether or not they fit.
pub fn random_choices(term: Term, pins: [u8]) -> List<Choice> {
  every_course(term) + pins.first_items(3).map(pin => {
    Choice.pin(SectionId.at(term.sections, pin % term.sections.size))
  })
}

fn make(edit plan: Plan, choice: Choice) -> Bool {
  match choice {
    :course(course) => plan.pick(course)
    :pin(pinned) => plan.pin(pinned)
    :busy(time) => plan.add_busy_time(time)
  }
}

// Makes these choices in turn, in the example term.
pub fn plan_of(names: [Str]) -> Plan { plan_in(example(), names) }

pub fn plan_in(term: Term, names: [Str]) -> Plan {
  var plan = Plan.new(Frozen.of(term))
  for at, choice in choices_of(term, names) {
    if not make(edit plan, choice) { panic("{names[at]} was refused") }
  }

  plan
}

pub fn plan_of_every_course(term: Term) -> Plan {
  var plan = Plan.new(Frozen.of(term))
  for choice in every_course(term) { _ = make(edit plan, choice) }
  plan
}

// Makes the `random_choices` that are accepted, in a `random_term`.
pub fn random_plan(seed: u32, pins: [u8]) -> Plan {
  term = random_term(seed)
  var plan = Plan.new(Frozen.of(term))
  for choice in random_choices(term, pins) { _ = make(edit plan, choice) }
  plan
}

// Picks every course of a `campus` term, and pins up to three sections, in a random order. A pin
// that comes before another course may end up leaving no timetable.
pub fn campus_plan(seed: u32, courses: Size = 6) -> Plan {
  term = campus.draw(seed, courses)
  var rng = random.new(seed)
  var plan = Plan.new(Frozen.of(term))
  var pins = campus.one_of(edit rng, [0, 0, 1, 2, 3])
  for choice in rng.sample(every_course(term), courses) {
    _ = make(edit plan, choice)
    while pins > 0 and rng.chance(0.4) {
      if rng.choice(plan.offered) is some(offered) { _ = plan.pin(offered) }
      pins -= 1
    }
  }

  plan
}

// Picks every course of `any_term` and adds up to four busy times, in a random order and with pins
// among them. A busy time may have the name and hours of the one before, or be just like it.
pub fn busy_plan(seed: u32) -> Plan {
  term = any_term(seed)
  var rng = random.new(seed), choices = every_course(term)
  for number in 0..rng.between(1, 4) {
    var time = campus.draw_busy_time(edit rng, term, "Job{number}")
    if choices.last() is some(:busy(last)) and rng.chance(0.2) {
      time = busy.BusyTime { ..last, weeks: campus.one_of(edit rng, [last.weeks, time.weeks]) }
    }

    choices.push(:busy(time))
  }

  var plan = Plan.new(Frozen.of(term))
  for choice in rng.sample(choices, choices.size) {
    _ = make(edit plan, choice)
    if rng.chance(0.25) and rng.choice(plan.offered) is some(offered) { _ = plan.pin(offered) }
  }

  plan
}
