// The total, and the number beside each section.
import random
import /src/campus
import /src/fixtures
import /src/model
import /src/office
import /src/search { Choice }
import /src/term { CourseId, SectionId, Term }
import /src/words
import ./desk { Desk, adding_every_course, down, erase_line, escape, has_row, home, left }

test "each section shows how many timetables it allows" {
  var desk = Desk.new()

  // Each CHEM101 lecture has two labs, and the one at 09:00 clashes with MATH101 L1.
  screen = desk.press("achem\ramath\r\r")
  expect screen.contains("10 complete timetables")
  expect has_row(screen, "lec L1 MoWeFr 09:00 2") and has_row(screen, "lec L2 MoWeFr 10:00 4")

  pinned = desk.press("\r{left}")
  expect pinned.contains("2 complete timetables")
  expect has_row(pinned, "lec L2 MoWeFr 11:00 2")
    and has_row(pinned, "lec L1 MoWeFr 09:00 shut out")
}

test "a count that's too large isn't shown as a number" {
  var desk = Desk.new(tally: :too_many)
  screen = desk.press("amath\r\r")
  expect screen.contains("too many timetables") and has_row(screen, "lec L1 MoWeFr 09:00 many")
}

test "sections can be pinned before their counts are ready" {
  var desk = Desk.new(tally: :pending)
  screen = desk.press("achem\r\r\r")
  expect screen.contains("counting timetables…") and has_row(screen, "lab B1 Mo 14:00 …")
  expect desk.has_choices(["CHEM101", "CHEM101 L1"])
}

// Expects the model's total, and its count beside each section of the course that's open.
fn expect_counts(screen: Str, term: Term, choices: [Choice], open: CourseId) {
  timetables = model.timetables(term, choices)
  expect screen.lines()[0].trim() == match timetables.size {
    0 => "There's no timetable with these choices"
    1 => "The timetable is finished: press p to print it"
    else =>
      "These courses can be taken together: {timetables.size.with_commas()} complete timetables"
  }

  rows = screen.lines().filter_map(line => line.split_text("│").get(1)?.trim())
  for id in term.courses[open].lectures + term.courses[open].labs {
    section = term.sections[id]
    name = "{section.kind.name[..3]} {section.name} "
    row = rows.first_where(row => row.contains(name)) else panic("{name} isn't listed")
    count = timetables.count(timetable => timetable.has(id))
    expect row.ends_with(if count == 0 { " shut out" } else { " {count.with_commas()}" })
    expect row.starts_with("●") == choices.has(:pin(id))
  }
}

// The desk has the term from its files, and the model has the one that they were written from.
test "the screen has the model's counts, as pins are made, moved, removed and undone" (seed: u32) {
  term = campus.draw(seed)
  loaded = office.through_files(term, seed)
  var desk = Desk.new(loaded, size: (100, 24))
  var rng = random.new(seed), choices = fixtures.every_course(term), history = List<List<Choice>>()
  _ = desk.press(adding_every_course(term))
  for _ in 0..5 {
    id = SectionId.at(term.sections, rng.below(term.sections.size))
    course = term.sections[id].course
    desk.app.open_course(Int(course))
    :pin(selected) = words.pin_named(loaded, words.name(term, id)) else panic("it's a pin")
    desk.app.section = selected

    is_undo = not history.is_empty() and rng.chance(0.2)
    if is_undo {
      choices = history.pop() else panic("it isn't empty")
    } else if choices.has(:pin(id)) {
      history.push(choices)
      choices.retain(choice => choice != :pin(id))
    } else if model.allows(term, choices + [Choice.pin(id)]) {
      history.push(choices)
      choices.push(:pin(id))
    } else if model.after_move(term, choices, id) is some(moved) {
      history.push(choices)
      choices = moved
    }

    expect_counts(desk.press(if is_undo { "u" } else { "\r" }), term, choices, course)
  }
}

test "the screen has the model's counts, as busy times are typed, changed and removed" (seed: u32) {
  term = campus.draw(seed, courses: 4)
  var desk = Desk.new(office.through_files(term, seed), size: (100, 24))
  var rng = random.new(seed), times = List<Choice>()
  _ = desk.press(adding_every_course(term))
  for _ in 0..4 {
    time = campus.draw_busy_time(edit rng, term, "Job")
    at = rng.below(times.size + 1)
    _ = desk.press(home + down.repeat(4 + at))
    if at == times.size {
      _ = desk.add_busy_time(time.line)
      times.push(:busy(time))
    } else if rng.chance(0.7) {
      _ = desk.press("\r{erase_line}{time.line}\r")
      times[at] = :busy(time)
    } else {
      _ = desk.press("d")
      _ = times.remove(at)
    }

    course = CourseId.at(term.courses, rng.below(4))
    screen = desk.open_course(Int(course))
    expect_counts(screen, term, fixtures.every_course(term) + times, course)
    _ = desk.press(escape)
  }
}
