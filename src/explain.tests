import random
import ./campus
import ./fact_check
import ./fixtures { plan_of }

fn as_text(lines: [Line]) -> Text {
  lines
    .map(line => match line {
      :cause(text) | :remedy(text) => text
      :evidence(text) => "- {text}"
    })
    .join("\n")
}

fn why(plan: Plan, name: Str) -> Text {
  id = fixtures.section(plan.term, name)
  as_text(why_shut_out(plan, id, plan.blockers_of(id)))
}

// Picks every course of a term that's made from these rows.
fn plan_for(rows: Str) -> Plan { fixtures.plan_of_every_course(fixtures.term_of(rows)) }

test "every pin that's in the way is named, with the clash" {
  expect why(plan_of(["CHEM101", "CHEM101 L1", "MATH101", "MATH101 L2"]), "MATH101 L1") == """
    Shut out by pinning CHEM101 lecture L1.
    - MATH101 lecture L1 (09:00-09:50) clashes with CHEM101 lecture L1 (09:00-09:50) on Mon in weeks 1-12.
    Shut out by pinning MATH101 lecture L2.
    - A student takes only one lecture of a course.
    To get it back, unpin CHEM101 lecture L1 and unpin MATH101 lecture L2.
    """
}

test "a walk that's too long is given with its buildings" {
  expect why(plan_of(["GEOL120", "CHEM101"]), "CHEM101 L1") == """
    Shut out by taking GEOL120.
    - CHEM101 lecture L1 ends at 09:50 and GEOL120 lecture L1 starts at 10:00 on Mon in weeks 1-12, but the walk from Curie to Field Station takes 20 minutes.
    To get it back, drop GEOL120.
    """
}

test "a walk across midnight is given with the nights that it's too long on" {
  plan = plan_for("A,lab,B1,Mon,0:10,1:00,1-3,Far,\nB,lab,B1,Sun,22:00,24:00,1-3,Near,")
  expect as_text(why_no_timetable(plan)) == """
    No timetable allows taking B and A.
    - B lab B1 ends at 24:00 on Sun in weeks 1-2 and A lab B1 starts at 00:10 the next day, but the walk from Near to Far takes 15 minutes.
    To get a timetable, drop B.
    """
}

test "a pin that works through a pairing is traced to the lecture that it leaves" {
  expect why(plan_of(["CHEM101", "CHEM101 B1", "MATH101"]), "MATH101 L1") == """
    Shut out by pinning CHEM101 lab B1 while taking CHEM101.
    - That leaves no CHEM101 lecture:
    - CHEM101 lecture L1 (09:00-09:50) clashes with MATH101 lecture L1 (09:00-09:50) on Mon in weeks 1-12.
    - CHEM101 lab B1 is tied to lecture L1, not L2.
    To get it back, unpin CHEM101 lab B1.
    """
}

test "no choice is blamed for a section that nobody could take" {
  plan = plan_for("""
    A,lecture,L1,Mon,9:00,9:50,1,Near,
    A,lecture,L2,Tue,9:00,9:50,1,Near,
    A,lab,B1,Wed,9:00,9:50,1,Near,L1
    A,lab,B2,Thu,9:00,9:50,1-3,Near,L1
    A,lab,B2,Thu,9:30,10:20,3-4,Near,
    """)
  expect why(plan, "A B2") == """
    Nobody can get to all of this section's classes.
    - A lab B2 (09:00-09:50) clashes with A lab B2 (09:30-10:20) on Thu in week 3.
    """
  expect why(plan, "A L2")
    .starts_with("No timetable for A has it, whatever is chosen.\n- That leaves no A lab:")
}

test "courses that fit in pairs can still be too many for their hours" {
  var rows = "D,lab,1,Fri,9:00,9:50,1,Near,\n"
  for code in ["A", "B", "C"] {
    rows.add("{code},lab,1,Mon,9:00,9:50,1,Near,\n{code},lab,2,Tue,9:00,9:50,1,Near,\n")
  }

  expect as_text(why_no_timetable(plan_for(rows))) == """
    No timetable allows taking C, A and B.
    - Each way to choose the remaining sections has a conflict among them.
    To get a timetable, drop C.
    """
}

test "a pin isn't blamed for clashing with one that goes when its course is dropped" {
  // S L2 clashes with D's lecture. It also needs a lab on Tuesday or Wednesday, and the pins take
  // both, but dropping D frees Tuesday.
  rows = """
    S,lecture,L1,Sun,9:00,9:50,1,Near,
    S,lecture,L2,Mon Fri,9:00,9:50,1,Near,
    S,lab,B1,Fri,9:00,9:50,1,Near,
    S,lab,B2,Tue,9:00,9:50,1,Near,
    S,lab,B3,Wed,9:00,9:50,1,Near,
    D,lecture,L1,Mon,9:00,9:50,1,Near,
    D,lab,B1,Tue,9:00,9:50,1,Near,
    X,lecture,L1,Wed,9:00,9:50,1,Near,
    X,lecture,L2,Thu,9:00,9:50,1,Near,
    """
  plan = fixtures.plan_in(fixtures.term_of(rows), ["S", "D", "X", "D B1", "X L1"])
  expect why(plan, "S L2") == """
    Shut out by taking D.
    - S lecture L2 (09:00-09:50) clashes with D lecture L1 (09:00-09:50) on Mon in week 1.
    To get it back, drop D.
    """
}

test "if undoing either of two pins would do, it's the later one that's named" {
  rows = """
    S,lecture,L1,Sun,9:00,9:50,1,Near,
    S,lecture,L2,Mon,9:00,9:50,1,Near,
    S,lab,B1,Tue,9:00,9:50,1,Near,
    S,lab,B2,Wed,9:00,9:50,1,Near,
    S,lab,B3,Mon,9:00,9:50,1,Near,
    X,lab,B1,Tue,9:00,9:50,1,Near,
    X,lab,B2,Thu,9:00,9:50,1,Near,
    Y,lab,B1,Wed,9:00,9:50,1,Near,
    Y,lab,B2,Fri,9:00,9:50,1,Near,
    """
  (first, second) = each(("X", "Y"), ("Y", "X"))
  plan = fixtures.plan_in(fixtures.term_of(rows), ["S", "X", "Y", "{first} B1", "{second} B1"])
  expect why(plan, "S L2").ends_with("To get it back, unpin {second} lab B1.")
}

test "a busy time is blamed by its name, days and hours, with the weeks of the clash" {
  plan = plan_of(["CHEM101", "MATH101", "Job, Mon Tue, 13:00-17:00, 2 4-7"])
  expect why(plan, "CHEM101 L1") == """
    Shut out by taking CHEM101 while keeping Job (Mon Tue 13:00-17:00) free.
    - That leaves no CHEM101 lab:
    - Job (13:00-17:00) clashes with CHEM101 lab B1 (14:00-16:50) on Mon in weeks 5, 7.
    - Job (13:00-17:00) clashes with CHEM101 lab B2 (14:00-16:50) on Tue in weeks 5, 7.
    - CHEM101 lab B3 is tied to lecture L2, not L1.
    - CHEM101 lab B4 is tied to lecture L2, not L1.
    To get it back, remove Job (Mon Tue 13:00-17:00).
    """
}

test "a busy time that could be taken for another is named in full" {
  plan = plan_of(["CHEM101", "Gym, Mon, 8:00-8:55", "Gym, Mon, 8:00-8:55, , turing"])
  expect why(plan, "CHEM101 L1") == """
    Shut out by keeping Gym (Mon 08:00-08:55, Turing, every week) free.
    - Gym ends at 08:55 and CHEM101 lecture L1 starts at 09:00 on Mon in weeks 1-12, but the walk from Turing to Curie takes 8 minutes.
    To get it back, remove Gym (Mon 08:00-08:55, Turing, every week).
    """
}

test "a cause can have a pin, a course and a busy time" {
  plan = plan_of(["PHYS101", "CS105", "CS105 B3", "Job, Tue, 14:00-15:00"])
  lines = why(plan, "PHYS101 L1").lines().map(line => copy line)
  expect lines[0]
    == "Shut out by pinning CS105 lab B3 while taking PHYS101 and keeping Job (Tue 14:00-15:00) free."
  expect lines.last() == "To get it back, unpin CS105 lab B3."
}

test "a lecture that changes its room is in the way in all of its weeks" {
  (first_row, walked) = each(("1,Main Hall,Great Hall", "1-12"), ("1,Field Station,", "2-12"))
  term = fixtures.example_with_music([first_row, "2-12,Main Hall,Recital Room"])
  (choice, shut_out, expected) = each<(Str, Str, Text)>(
    ("MATH101", "MATH101 L2", "clashes with MUS115 lecture L1 (10:00-10:50) on Mon in weeks 1-12."),
    ("Job, Mon, 10:00-12:00, 1-6", "MUS115 L1", "with Job (10:00-12:00) on Mon in weeks 1-6."),
    (
      "Job, Mon, 11:00-12:00, , Field Station",
      "MUS115 L1",
      "in weeks {walked}, but the walk from Main Hall to Field Station takes 25 minutes.",
    ),
  )
  expect why(fixtures.plan_in(term, ["MUS115", choice]), shut_out).contains(expected)
}

test "everything that's shut out has a cause and evidence" (seed: u32, pins: List<u8>) {
  plan = fixtures.random_plan(seed, pins)
  for id: SectionId, _ in plan.term.sections {
    if not plan.offered.has(id) {
      expect why_shut_out(plan, id, plan.blockers_of(id)) is [:cause(_), :evidence(_), ..]
    }
  }

  if plan.offered.is_empty() {
    expect why_no_timetable(plan) is [:cause(_), :evidence(_), ..]
  }
}

fn expect_true_explanations(plan: Plan) {
  for id: SectionId, _ in plan.term.sections {
    if not plan.offered.has(id) {
      fact_check.expect_true_of_section(plan, id, why_shut_out(plan, id, plan.blockers_of(id)))
    }
  }

  if plan.offered.is_empty() { fact_check.expect_true_of_plan(plan, why_no_timetable(plan)) }
}

test "all that's said of a small, crowded term is true" (seed: u32, pins: List<u8>) {
  expect_true_explanations(fixtures.random_plan(seed, pins))
}

test "all that's said of classes around midnight is true" (seed: u32) {
  expect_true_explanations(fixtures.plan_of_every_course(fixtures.night_term(seed)))
}

test "all that's said of classes that share a few rooms is true" (seed: u32) {
  expect_true_explanations(fixtures.plan_of_every_course(fixtures.rooms_term(seed)))
}

test "all that's said of up to six courses is true" (seed: u32, fewer: u8) {
  expect_true_explanations(fixtures.campus_plan(seed, courses: 6 - fewer % 3))
}

test "all that's said of busy times is true" (seed: u32) {
  expect_true_explanations(fixtures.busy_plan(seed))
}

test "all that's said of classes that change from week to week is true" (seed: u32) {
  term = fixtures.changing_term(seed)
  expect_true_explanations(fixtures.plan_of_every_course(term))
}

test "all that's said of such classes and a busy time is true" (seed: u32) {
  term = fixtures.changing_term(seed)
  code = each("C0", "C1")
  var plan = fixtures.plan_in(term, [code]), rng = random.new(seed)
  expect plan.add_busy_time(campus.draw_busy_time(edit rng, term, "Job"))
  if plan.offered.is_empty() { fact_check.expect_true_of_plan(plan, why_no_timetable(plan)) }
}
