// Terms for the other tests to use.
import ./load
import ./term { SectionId, Term }

pub const example_sections: Str = embed "../example/sections.csv"
pub const example_walks: Str = embed "../example/walks.csv"

pub fn example() -> Term {
  load.read_term(example_sections, load.read_walks(example_walks))
}

// Makes a term from rows that have these columns. Far is 15 minutes from Near, and 5 minutes back.
pub fn term_of(rows: Str) -> Term {
  load.read_term(
    "course,kind,section,days,start,end,weeks,building,lectures\n{rows}",
    load.read_walks("from,to,minutes\nNear,Far,15\nFar,Near,5\n"),
  )
}

// Finds a section by a name such as "CHEM101 B2".
pub fn section(term: Term, name: Str) -> SectionId {
  at = term.sections.find_where(
    section => "{term.courses[section.course].code} {section.name}" == name
  )
  SectionId.at(term.sections, at else panic("there's no section {name}"))
}
