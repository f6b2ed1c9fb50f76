import random
import ./busy
import ./campus
import ./model
import ./fixtures { section, term_of }

// Sets a class against one that's in Near on Mondays from 10:00 to 11:00, in weeks 1 to 6.
fn conflict_with(class: Str) -> Conflict? {
  term = term_of("A,lecture,L1,Mon,10:00,11:00,1-6,Near,\nB,lecture,L1,{class},")
  conflict(term, section(term, "A L1"), section(term, "B L1"))
}

test "classes at the same hour clash only if they share a week" {
  expect conflict_with("Mon,10:00,11:00,6-12,Near") == :classes(0, 0)
  expect conflict_with("Tue Mon,10:59,12:00,3,Near") == :classes(0, 1)
  expect conflict_with("Mon,09:00,12:00,1,Near") == :classes(0, 0)
  expect conflict_with("Mon,10:00,11:00,0 7-12,Near") is none
  expect conflict_with("Tue,10:00,11:00,1-6,Near") is none
}

test "the gap has to be as long as the walk, in the direction that it's walked" {
  expect conflict_with("Mon,11:00,12:00,1-6,Near") is none
  expect conflict_with("Mon,11:15,12:00,1-6,Far") is none
  expect conflict_with("Mon,11:14,12:00,1-6,Far") == :classes(0, 0)
  expect conflict_with("Mon,09:00,09:55,1-6,Far") is none
  expect conflict_with("Mon,09:00,09:56,1-6,Far") == :classes(0, 0)
  expect conflict_with("Mon,11:00,12:00,7-12,Far") is none
}

test "a tied lab goes with its own lectures alone, and an untied one with any" {
  term = fixtures.example()
  (a, b, expected) = each<(Str, Str, Conflict?)>(
    ("CHEM101 B1", "CHEM101 L1", none),
    ("CHEM101 B1", "CHEM101 L2", :wrong_lecture),
    ("CHEM101 B1", "BIO110 L2", none),
    ("PHYS101 B2", "PHYS101 L2", none),
    ("BIO110 B1", "BIO110 L2", none),
    ("BIO110 B1", "BIO110 B2", :alternatives),
  )
  expect conflict(term, section(term, a), section(term, b)) == expected
  expect conflict(term, section(term, b), section(term, a)) == expected
}

test "a section can be in its own way" {
  term = term_of("A,lab,B1,Mon,10:00,11:00,1,Near,\nA,lab,B1,Mon,11:10,12:00,1,Far,")
  expect conflict(term, section(term, "A B1"), section(term, "A B1")) == :classes(0, 1)
}

test "a student only stays put in the weeks when both classes have just the one room" {
  (labs, expected) = each<(List<Text>, Conflict?)>(
    (["1-6,Curie,101", "7-12,Curie,102"], none),
    (["1-7,Curie,101", "8-12,Curie,102"], :classes(1, 0)),
    (["1-6,Curie,101", "6-12,Curie,102"], :classes(0, 1)),
    (["1-6,Darwin,101"], :classes(0, 0)),
  )
  term = fixtures.term_with_rooms(
    "A,lecture,L1,Mon,9:00,10:00,1-6,Curie,101,\nA,lecture,L1,Mon,9:00,10:00,7-12,Curie,102,\n"
      + labs.map(lab => "A,lab,B1,Mon,10:00,11:00,{lab},\n").join("")
  )
  expect conflict(term, section(term, "A L1"), section(term, "A B1")) == expected
}

test "there has to be time to walk from one day's class to the next day's" {
  (late, early, expected) = each<(Str, Str, Conflict?)>(
    ("Tue,22:00,24:00,1-6,Near", "Wed,00:14,01:00,6-9,Far", :classes(0, 0)),
    ("Tue,22:00,24:00,1-6,Near", "Wed,00:15,01:00,6-9,Far", none),
    ("Tue,22:00,24:00,1-6,Near", "Wed,00:00,01:00,7-9,Far", none),
    ("Tue,22:00,24:00,1-6,Near", "Wed,00:00,01:00,1-6,Near", none),
    ("Tue,22:00,23:55,1-6,Far", "Wed,00:00,01:00,1-6,Near", none),
    ("Sun,22:00,24:00,6,Near", "Mon,00:00,01:00,7,Far", :classes(0, 0)),
    ("Sun,22:00,24:00,6,Near", "Mon,00:00,01:00,6,Far", none),
  )
  term = term_of("A,lab,B1,{late},\nB,lab,B1,{early},")
  expect conflict(term, section(term, "A B1"), section(term, "B B1")) == expected
  expect conflict(term, section(term, "B B1"), section(term, "A B1")) == expected
}

// Returns the day of the busy time that the class is in the way of. Far is 15 minutes from Near,
// and 5 minutes back.
fn day_in_the_way(class: Str, busy_line: Str) -> Day? {
  term = term_of("A,lecture,L1,{class},")
  busy_conflict(term, section(term, "A L1"), busy.read(term, "Job, {busy_line}")).map(it => it.1)
}

test "a class can't overlap a busy time in a week that they share, or be too far from it" {
  (line, expected) = each<(Str, Day?)>(
    ("Mon, 10:59-12:00", :monday),
    ("Sun Mon Tue, 00:00-24:00, 6-9", :monday),
    ("Sun Mon Tue, 00:00-24:00, 0 7-9", none),
    ("Mon, 11:00-12:00", none),
    ("Mon, 09:00-10:00", none),
    ("Mon, 11:00-12:00, , Near", none),
    ("Mon, 11:14-12:00, , Far", :monday),
    ("Mon, 11:15-12:00, , Far", none),
    ("Mon, 09:00-09:56, , Far", :monday),
    ("Mon, 09:00-09:55, , Far", none),
  )
  expect day_in_the_way("Mon,10:00,11:00,1-6,Near", line) == expected
}

test "the walk to or from a busy time counts across midnight, and into the next week" {
  (class, line, expected) = each<(Str, Str, Day?)>(
    ("Sun,22:00,24:00,6,Near", "Mon, 00:14-01:00, 7, Far", :monday),
    ("Sun,22:00,24:00,6,Near", "Mon, 00:15-01:00, 7, Far", none),
    ("Sun,22:00,24:00,6,Near", "Mon, 00:00-01:00, 6, Far", none),
    ("Sun,22:00,24:00,6,Near", "Mon, 00:00-01:00", none),
    ("Mon,00:04,01:00,7,Near", "Sun, 22:00-24:00, 6, Far", :sunday),
    ("Mon,00:05,01:00,7,Near", "Sun, 22:00-24:00, 6, Far", none),
    ("Mon,00:00,01:00,7,Near", "Sun, 22:00-24:00, 7, Far", none),
  )
  expect day_in_the_way(class, line) == expected
}

test "a busy time rules out the sections that the model says it does" (seed: u32) {
  term = fixtures.any_term(seed)
  var rng = random.new(seed)
  drawn = campus.draw_busy_time(edit rng, term, "Job")
  expect busy.read(term, drawn.line) == drawn
  for id: SectionId, _ in term.sections {
    expect (busy_conflict(term, id, drawn) is none) == model.leaves_free(term, id, drawn)
  }
}
