// Terms for the other tests to use.
import ./load
import ./term { Term }

pub const example_sections: Str = embed "../example/sections.csv"
pub const example_walks: Str = embed "../example/walks.csv"

pub fn example() -> Term {
  load.read_term(example_sections, load.read_walks(example_walks))
}
