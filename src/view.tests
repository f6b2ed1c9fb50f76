import random
import ./campus
import ./fixtures
import ./model
import ./office
import ./search { Choice }
import ./term { Term }
import ./words
import ./screen/desk {
  Desk, adding_every_course, adding_six, down, erase_line, escape, has_row, home, left, printable,
  right,
}

test "courses are found by code or title, and typing doesn't set off shortcuts" {
  var desk = Desk.new()
  expect desk.press("").contains("Press a to add a course.")
  expect desk.press("aqund\r").contains("No course matches.")
  screen = desk.press("{escape}achem\rai calculus\ra{down}{down}\raCHEM101\r")
  expect desk.has_choices(["CHEM101", "MATH101", "CS105"]) and not desk.session.has_quit()
  expect screen.contains("Courses (3 of 6)") and screen.contains("can be taken together")
}

test "a whole code comes before the courses that only contain it" {
  term = fixtures.term_of("AB10,lab,1,Mon,9:00,9:50,1,Near,\nB1,lab,1,Mon,9:00,9:50,1,Near,")
  expect App.new(term).courses_matching(" b1").map(id => Int(id)) == [1, 0]
}

test "a course is found however its accents and spaces are typed" {
  term = fixtures.term_of("ÉCO 10,lab,1,Mon,9:00,9:50,1,Near,\nÉCO 1,lab,1,Mon,9:00,9:50,1,Near,")
  query = each("éco 1", "E\u{301}CO 1", "ÉCO\u{a0}1", "ÉCO  1")
  expect App.new(term).courses_matching(query).map(id => Int(id)) == [1, 0]
}

test "it says when courses can't be taken together, until one is dropped" {
  var desk = Desk.new()
  expect desk.press("ageol\ramus\r").contains("There's no timetable")
  expect desk.press("").contains("No timetable allows taking MUS115 and GEOL120.")
  expect desk.press("d").contains("can be taken together") and desk.has_choices(["GEOL120"])
}

test "a course that's added from an open one is selected in the list, and the pins are kept" {
  var desk = Desk.new()
  expect desk.press("achem\ramath\r\r\r").contains("a add")
  screen = desk.press("aecon\r")
  expect desk.has_choices(["CHEM101", "MATH101", "MATH101 L1", "ECON100"])
  expect screen.contains("Courses (3 of 6)") and screen.contains(": 4 complete timetables")
  expect desk.selected().contains("ECON100")
}

test "Esc goes back from the search to the course that was open" {
  var desk = Desk.new()
  before = desk.press("amus\r\r")
  expect desk.press("aphys").contains("PHYS101  Mechanics") and desk.app.page is none
  expect desk.press(escape) == before and desk.has_choices(["MUS115"])
  expect desk.selected().contains("lec L1")
}

test "a seventh course is refused, in a search that stays open and leaves nothing to undo" {
  var desk = Desk.new()
  before = desk.press(adding_six)
  expect before.contains("Courses (6 of 6)") and before.contains(": 248 complete timetables")
  for keys in ["a", "modern", "\r", "q"] {
    screen = desk.press(keys)
    expect screen.contains("Add a course") and screen.contains("up to 6 courses, so drop one first")
  }

  expect desk.press(escape) == before and not desk.session.has_quit()
  expect desk.press("u").contains(": 289 complete timetables")
  expect desk.has_choices(["CHEM101", "MATH101", "BIO110", "CS105", "ECON100"])
  expect not desk.press("a").contains("drop one first")
}

test "wherever a is pressed, at any size, what follows only types until Esc goes back" (
  size: (u8, u8),
  courses: u8,
  picks: List<u8>,
  letters: List<u8>,
) {
  var desk = Desk.new(size: (size.0 % 130, size.1 % 50), tally: :pending)
  desk.wander(courses, picks)
  before = desk.state()
  typed = printable(letters) + "pundqa"
  _ = desk.press("a{typed}")
  expect desk.app.catalog?.query == typed

  // No course has that name, so neither Enter nor a key that moves can leave the search.
  _ = desk.press("\r\t{down}{left}{right}pundqa")
  expect desk.app.catalog?.query == "{typed}pundqa"
  _ = desk.press(escape)
  expect desk.app.catalog is none and desk.state() == before
  expect desk.app.page is none and not desk.session.has_quit()
}

test "wherever a course is chosen, it's selected in the list, unless it would be a seventh" (
  courses: u8,
  picks: List<u8>,
  chosen: u8,
) {
  var desk = Desk.new(tally: :pending)
  desk.wander(courses, picks)
  (before, picked) = (desk.state(), desk.app.plan.courses())
  id = CourseId.at(desk.app.plan.term.courses, chosen % desk.app.plan.term.courses.size)
  code = desk.app.plan.term.courses[id].code
  screen = desk.press("a{code}\r")
  expect desk.app.page is none and not desk.session.has_quit()
  if picked.size == 6 and not picked.has(id) {
    expect desk.state() == before and screen.contains("drop one first")
    expect desk.app.catalog?.query == code
    return
  }

  added: List<Choice> = if picked.has(id) { [] } else { [:course(id)] }
  expect desk.app.plan.choices == before.0 + added
    and desk.app.history.size == before.1 + added.size
  expect desk.app.catalog is none and screen.contains("Courses (")
  expect desk.selected().contains(code)

  // The list has the keys again.
  _ = desk.press(home)
  expect desk.app.row == 0
}

test "opening a course lists its sections, and describes the selected one" {
  var desk = Desk.new()
  _ = desk.press("aphys\r")
  screen = desk.select("PHYS101 B2")
  expect screen.contains("lec L2 MoWeFr 13:00") and screen.contains("lab B3 Th 14:00")
  expect screen.contains("Wed 14:00-16:50, Curie Lab C, weeks 2, 4, 6, 8, 10, 12")
  expect screen.contains("Only with lecture L1 or L2")
  expect desk.press("{escape}ahist\r\r").contains("lec L1 Tu 09:00, Fr 13:00")
}

test "a pin moves the sections that it shuts out below the rest, where they can't be pinned" {
  var desk = Desk.new()
  _ = desk.press("amath\rachem\r")
  expect desk.enter_on("CHEM101 B1").contains("which shuts out 5 sections")
  expect desk.selected().contains("● lab B1")

  expect desk.press("{left}{left}{down}{down}\r").contains("MATH101 lecture L1 is shut out")
  expect desk.selected().contains("× lec L1")
  expect desk.has_choices(["MATH101", "CHEM101", "CHEM101 B1"])

  expect desk.press("{right}{right}{down}\r").contains("which brings back 5 sections")
  expect desk.has_choices(["MATH101", "CHEM101"])
}

test "each section shows how many timetables it allows" {
  var desk = Desk.new()

  // Each CHEM101 lecture has two labs, and the one at 09:00 clashes with MATH101 L1.
  screen = desk.press("achem\ramath\r\r")
  expect screen.contains("10 complete timetables")
  expect has_row(screen, "lec L1 MoWeFr 09:00 2") and has_row(screen, "lec L2 MoWeFr 10:00 4")

  pinned = desk.press("\r{left}")
  expect pinned.contains("2 complete timetables")
  expect has_row(pinned, "lec L2 MoWeFr 11:00 2")
    and has_row(pinned, "lec L1 MoWeFr 09:00 shut out")
}

// Expects the model's total, and its count beside each section of the course that's open.
fn expect_counts(screen: Str, term: Term, choices: [Choice], open: CourseId) {
  timetables = model.timetables(term, choices)
  expect screen.lines()[0].trim() == match timetables.size {
    0 => "There's no timetable with these choices"
    1 => "The timetable is finished: press p to print it"
    else =>
      "These courses can be taken together: {timetables.size.with_commas()} complete timetables"
  }

  rows = screen.lines().filter_map(line => line.split_text("│").get(1)?.trim())
  for id in term.courses[open].lectures + term.courses[open].labs {
    section = term.sections[id]
    name = "{section.kind.name[..3]} {section.name} "
    row = rows.first_where(row => row.contains(name)) else panic("{name} isn't listed")
    count = timetables.count(timetable => timetable.has(id))
    expect row.ends_with(if count == 0 { " shut out" } else { " {count.with_commas()}" })
    expect row.starts_with("●") == choices.has(:pin(id))
  }
}

// The desk has the term from its files, and the model has the one that they were written from.
test "the screen has the model's counts, as pins are made, moved, removed and undone" (seed: u32) {
  term = campus.draw(seed)
  loaded = office.through_files(term, seed)
  var desk = Desk.new(loaded, size: (100, 24))
  var rng = random.new(seed), choices = fixtures.every_course(term), history = List<List<Choice>>()
  _ = desk.press(adding_every_course(term))
  for _ in 0..5 {
    id = SectionId.at(term.sections, rng.below(term.sections.size))
    course = term.sections[id].course
    desk.app.open_course(Int(course))
    :pin(selected) = words.pin_named(loaded, words.name(term, id)) else panic("it's a pin")
    desk.app.section = selected

    is_undo = not history.is_empty() and rng.chance(0.2)
    if is_undo {
      choices = history.pop() else panic("it isn't empty")
    } else if choices.has(:pin(id)) {
      history.push(choices)
      choices.retain(choice => choice != :pin(id))
    } else if model.allows(term, choices + [Choice.pin(id)]) {
      history.push(choices)
      choices.push(:pin(id))
    } else if model.after_move(term, choices, id) is some(moved) {
      history.push(choices)
      choices = moved
    }

    expect_counts(desk.press(if is_undo { "u" } else { "\r" }), term, choices, course)
  }
}

test "the screen has the model's counts, as busy times are typed, changed and removed" (seed: u32) {
  term = campus.draw(seed, courses: 4)
  var desk = Desk.new(office.through_files(term, seed), size: (100, 24))
  var rng = random.new(seed), times = List<Choice>()
  _ = desk.press(adding_every_course(term))
  for _ in 0..4 {
    time = campus.draw_busy_time(edit rng, term, "Job")
    at = rng.below(times.size + 1)
    _ = desk.press(home + down.repeat(4 + at))
    if at == times.size {
      _ = desk.add_busy_time(time.line)
      times.push(:busy(time))
    } else if rng.chance(0.7) {
      _ = desk.press("\r{erase_line}{time.line}\r")
      times[at] = :busy(time)
    } else {
      _ = desk.press("d")
      _ = times.remove(at)
    }

    course = CourseId.at(term.courses, rng.below(4))
    screen = desk.open_course(Int(course))
    expect_counts(screen, term, fixtures.every_course(term) + times, course)
    _ = desk.press(escape)
  }
}

test "a count that's too large isn't shown as a number" {
  var desk = Desk.new(tally: :too_many)
  screen = desk.press("amath\r\r")
  expect screen.contains("too many timetables") and has_row(screen, "lec L1 MoWeFr 09:00 many")
}

test "the grid shows pins, what they settle, and where the selected section would go" {
  var desk = Desk.new()
  expect has_row(desk.press("achem\r\r"), "09?CHEM101 . ?CHEM101 . ?CHEM101")
  screen = desk.enter_on("CHEM101 B1")
  expect has_row(screen, "09▌CHEM101 . ▌CHEM101 . ▌CHEM101")
    and has_row(screen, "15▌lab B1 . . . .")
  expect has_row(desk.select("CHEM101 L2"), "11×CHEM101 . ×CHEM101 . ×CHEM101")
  expect desk.press(escape).contains("lecture L1 (the only one left): Mon Wed Fri 09:00-09:50")
}

test "sections can be pinned before their counts are ready" {
  var desk = Desk.new(tally: :pending)
  screen = desk.press("achem\r\r\r")
  expect screen.contains("counting timetables…") and has_row(screen, "lab B1 Mo 14:00 …")
  expect desk.has_choices(["CHEM101", "CHEM101 L1"])
}

test "a section that's shut out is explained, and a long explanation scrolls" {
  var desk = Desk.new()
  _ = desk.press("amath\rachem\r")
  _ = desk.enter_on("CHEM101 B1")
  screen = desk.select("MATH101 L1")
  expect screen.contains("Shut out by pinning CHEM101 lab B1") and not screen.contains("To get it")
  expect desk.press("]]]").contains("To get it back, unpin CHEM101 lab B1.")
}

test "the explanation on the screen is never a stale one" (seed: u32, picks: List<u8>) {
  term = campus.draw(seed, courses: 4)
  var desk = Desk.new(term, tally: :pending)
  _ = desk.press(adding_every_course(term))
  var rng = random.new(seed)
  for _ in 0..seed % 3 {
    _ = desk.add_busy_time(campus.draw_busy_time(edit rng, desk.app.plan.term, "Job").line)
  }

  for pick in picks.first_items(20) {
    _ = desk.press(["\r", "\r", down, down, left, right, escape, "d", "u"][pick % 9])
    if desk.app.busy_line is not none {
      _ = desk.press(
        "{erase_line}{campus.draw_busy_time(edit rng, desk.app.plan.term, "Job").line}\r"
      )
    }

    (plan, shown) = (desk.app.plan, desk.app.explanation.lines)
    if desk.app.section is some(id) {
      expect shown
        == if plan.offered.has(id) {
          []
        } else {
          explain.why_shut_out(plan, id, plan.blockers_of(id))
        }
    } else if plan.offered.is_empty() and not plan.courses().is_empty() {
      expect shown == explain.why_no_timetable(plan)
    }
  }
}

test "only a finished timetable can be printed" {
  var desk = Desk.new()
  expect desk.press("amath\rp").contains("exactly one timetable left") and desk.app.page is none
  expect desk.press("\r\r").contains("The timetable is finished")
  _ = desk.press("p")
  expect desk.app.page is some(page) and page.contains("MATH101  Calculus I")
}

test "no keys make it panic, at any size" (columns: u8, rows: u8, picks: List<u8>) {
  var desk = Desk.new(size: (columns % 130, rows % 50))
  _ = desk.press("abio\rachem\ramath\raphys\r")
  _ = desk.press(each("", "bJob, Mon Tue, 9:00-14:30, , Curie\rbCare, Tue Sun, 0:00-24:00, 1\r"))
  for pick in picks.first_items(40) {
    events = desk.session.active_events()
    if events.is_empty() { return }
    desk.session.send_event(events[pick % events.size])
    _ = desk.frame()
  }
}
