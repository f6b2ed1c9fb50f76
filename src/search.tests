import ./fixtures { choices_of }
import ./model

fn find_timetable(term: Term, choices: [Choice]) -> List<SectionId>? {
  var search = Search.new()
  search.find(term, choices)
}

test "a course needs a lecture, and a lab that goes with it" {
  term = fixtures.example()
  found =
    find_timetable(term, choices_of(term, ["CHEM101", "CHEM101 B3"])) else panic("there's one")
  expect found.sorted() == ["CHEM101 L2", "CHEM101 B3"].map(name => fixtures.section(term, name))
  expect find_timetable(term, choices_of(term, ["GEOL120", "MUS115"])) is none
}

test "it finds one of the model's timetables, if the model has any" (seed: u32, pins: List<u8>) {
  term = fixtures.random_term(seed)
  choices = fixtures.random_choices(term, pins)
  expected = model.timetables(term, choices).map(timetable => timetable.sorted())
  match find_timetable(term, choices) {
    some(found) => expect expected.has(found.sorted())
    none => expect expected.is_empty()
  }
}

test "six labs don't fit in five afternoons, and it doesn't take long to find that out" {
  var rows = ""
  for course in 0..6 {
    for group in 0..5 {
      day = ["Mon", "Tue", "Wed", "Thu", "Fri"][group]
      rows.add("C{course},lecture,L{group},{day},{course + 7}:00,{course + 7}:50,1-12,Near,\n")
      for room in 0..12 {
        rows.add("C{course},lab,B{group}.{room},{day},14:00,17:00,1-12,Near,\n")
      }
    }
  }

  term = fixtures.term_of(rows)
  choices = fixtures.every_course(term)
  expect find_timetable(term, choices) is none
  expect find_timetable(term, choices[1..]) is not none
}
