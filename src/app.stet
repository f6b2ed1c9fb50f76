// The state of the interface. This module knows nothing about the screen.
import ./term { Term }

// The term is frozen because the whole state is copied at each key.
pub data App { term: Frozen<Term>, row: Size = 0 }

pub fn App.new(take loaded: Term) -> App { App { term: Frozen.of(loaded) } }
