import random
import ./campus
import ./fixtures
import ./model
import ./plan { Plan }

fn every_section(term: Term) -> List<SectionId> {
  List.filled_by(term.sections.size, at => SectionId.at(term.sections, at))
}

// A small limit on the diagram makes it leave out some of the slots, or all of them.
fn expect_model_counts(plan: Plan) {
  timetables = model.timetables(plan.term, plan.choices)
  for max_nodes in [0, 4, 30, 200_000] {
    counts = count(plan.term, plan.offered, max_nodes) else panic("there aren't many")
    expect counts.total == timetables.size
    expect Set.of(counts.by_section.keys()) == Set.of(plan.offered)
    for section, ways in counts.by_section {
      expect ways == timetables.count(timetable => timetable.has(section))
    }
  }
}

test "the counts are the model's" (seed: u32, pins: List<u8>) {
  expect_model_counts(fixtures.random_plan(seed, pins))
}

test "the counts are the model's for classes around midnight" (seed: u32) {
  expect_model_counts(fixtures.plan_of_every_course(fixtures.night_term(seed)))
}

test "the counts are the model's for classes that share a few rooms" (seed: u32) {
  expect_model_counts(fixtures.plan_of_every_course(fixtures.rooms_term(seed)))
}

test "the counts are the model's around busy times" (seed: u32) {
  expect_model_counts(fixtures.busy_plan(seed))
}

test "drawn busy times often take some of the timetables, and often take all" {
  var some_left = 0, none_left = 0
  for seed in 0..300 {
    plan = fixtures.busy_plan(u32(seed))
    before = model.timetables(plan.term, plan.choices.filter(choice => choice is not :busy(_))).size
    after = model.timetables(plan.term, plan.choices).size
    if 0 < after < before { some_left += 1 } else if after < before { none_left += 1 }
  }

  // If they came to miss every class, or to hit them all, the tests would show very little.
  expect some_left >= 30 and none_left >= 30
}

test "the counts are the model's when there are many timetables" {
  var total = 0
  for seed in 0..200 {
    plan = fixtures.plan_of_every_course(fixtures.roomy_term(u32(seed)))
    expect_model_counts(plan)
    total += model.timetables(plan.term, plan.choices).size
  }

  // If the terms became crowded, this test would show very little.
  expect total > 200 * 50
}

test "the counts are the model's for six of the example's courses" {
  last = each("ECON100", "GEOL120", "HIST130", "MUS115")
  expect_model_counts(fixtures.plan_of(["BIO110", "CHEM101", "CS105", "MATH101", "PHYS101", last]))
}

test "the counts are the model's for six courses in up to five buildings" (seed: u32) {
  expect_model_counts(fixtures.campus_plan(seed))
}

test "six-course terms have from no timetables to hundreds" {
  totals = List.filled_by(200, seed => {
    plan = fixtures.campus_plan(u32(seed))
    (count(plan.term, plan.offered) else panic("there aren't many")).total
  })

  // If the terms became too crowded or too roomy, the tests that use them would show very little.
  expect totals.count(total => total == 0) >= 20 and totals.count(total => total >= 100) >= 15
}

// These are too many to list, and the sets of options take more than one 64-bit word.
test "among millions of timetables, a section's count is the total once it's pinned" (seed: u32) {
  term = campus.draw(seed, sizes: [(2, 12), (3, 12)])
  plan = fixtures.plan_of_every_course(term)
  counts = count(term, plan.offered) else panic("that fits")
  for course in term.courses {
    for rivals in [course.lectures, course.labs] {
      expect rivals.sum(id => counts.by_section.get(id) else 0) == counts.total
    }
  }

  var rng = random.new(seed)
  for section in rng.sample(plan.offered, min(plan.offered.size, 2)) {
    var pinned = copy plan
    expect pinned.pin(section)
    expect count(term, pinned.offered, max_nodes: 300)?.total == counts.by_section[section]
  }
}

// Makes courses whose lectures and labs never clash with another's, with `size` of each.
fn parallel_rows(courses: Int, size: Int) -> Text {
  var rows = ""
  for hour in 0..courses {
    for number in 0..size {
      rows.add("C{hour},lecture,L{number},Mon,{hour}:00,{hour}:50,1,Near,\n")
      rows.add("C{hour},lab,B{number},Tue,{hour}:00,{hour}:50,1,Near,\n")
    }
  }

  rows
}

test "a count can be more than 64 bits" {
  term = fixtures.term_of(parallel_rows(6, 40))
  counts = count(term, every_section(term)) else panic("40 to the 12th fits")
  expect "{counts.total}" == "16777216000000000000"
  expect counts.by_section.all((_, ways) => ways * 40 == counts.total)
}

test "it gives no count if that might be more than 128 bits" {
  term = fixtures.term_of(parallel_rows(20, 10))
  expect count(term, every_section(term)) is none
}

test "a count that only just fits in 128 bits is given" {
  rows = parallel_rows(19, 10) + "Y,lab,B1,Wed,9:00,9:50,1,Near,\nZ,lab,B1,Thu,9:00,9:50,1,Near,"
  term = fixtures.term_of(rows)
  counts = count(term, every_section(term)) else panic("10 to the 38th fits")
  expect "{counts.total}" == "1{"0".repeat(38)}"
}

test "six labs, each offered at the same 40 times, can be placed in 40 * 39 * … * 35 ways" {
  var rows = ""
  for course in 0..6 {
    for time in 0..40 {
      (day, hour) = (Day.all[time % 5].label, 9 + time / 5)
      rows.add("C{course},lab,B{time},{day},{hour}:00,{hour}:50,1-12,Near,\n")
    }
  }

  term = fixtures.term_of(rows)
  counts = count(term, every_section(term)) else panic("that fits")
  expect counts.total == 40 * 39 * 38 * 37 * 36 * 35
  expect counts.by_section.all((_, ways) => ways == 39 * 38 * 37 * 36 * 35)
}
