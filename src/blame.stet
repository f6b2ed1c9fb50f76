// Works out which of a student's choices leave no timetable.
import ./search { Choice, find_timetable, is_possible, is_timetable }
import ./term { SectionId, Term }

// A choice that's in the way. If `along_with` isn't empty, that's only because of those choices
// too.
pub data Blocker { choice: Choice, along_with: List<Choice> }

// There's a timetable that honors `fixed` and `others`.
pub spec fn go_together(term: Term, fixed: [Choice], others: [Choice]) -> Bool {
  any timetable: List<SectionId> {
    is_timetable(term, timetable, fixed) and is_timetable(term, timetable, others)
  }
}

// With `fixed`, the choices leave no timetable, and that takes every one of them.
pub spec fn is_smallest_cause(term: Term, fixed: [Choice], cause: [Choice]) -> Bool {
  not go_together(term, fixed, cause) and every choice in cause {
    go_together(term, fixed, cause.filter(other => other != choice))
  }
}

proof fn fewer_go_together(term: Term, fixed: [Choice], more: [Choice], fewer: [Choice]) {
  require every choice in fewer { more.has(choice) }
  claim if go_together(term, fixed, more) { go_together(term, fixed, fewer) }
}

fn has_timetable(term: Term, fixed: [Choice], others: [Choice]) -> Bool {
  claim result == go_together(term, fixed, others)

  find_timetable(term, fixed + others) is not none
}

// Leaves out each suspect in turn, and keeps it out if there's still no timetable.
fn smallest_cause(term: Term, fixed: [Choice], suspects: [Choice]) -> List<Choice> {
  proved require not go_together(term, fixed, suspects)
  claim is_smallest_cause(term, fixed, result)
  claim every choice in result { suspects.has(choice) }

  var cause = copy suspects
  for at, suspect in suspects {
    invariant not go_together(term, fixed, cause)
    invariant every choice in cause { suspects.has(choice) }
    invariant every choice in suspects[..at] {
      if cause.has(choice) {
        go_together(term, fixed, cause.filter(other => other != choice))
      }
    }

    without = cause.filter(other => other != suspect)

    // A choice that was needed before is still needed once there are fewer.
    prove every choice in suspects[..at] {
      if cause.has(choice) {
        go_together(term, fixed, without.filter(other => other != choice))
      }
    } by {
      fewer_go_together(
        term,
        fixed,
        cause.filter(other => other != choice),
        without.filter(other => other != choice),
      )
    }

    if not has_timetable(term, fixed, without) { cause = without }
  }

  cause
}

// Returns the choices that have to be undone before a timetable can honor `wanted`. Where there's
// more than one way, it spares those that come first in `choices`.
pub fn blockers(term: Term, wanted: [Choice], choices: [Choice]) -> List<Blocker> {
  // Only the student's own choices are blamed.
  claim every blocker in result {
    choices.has(blocker.choice) and every other in blocker.along_with { choices.has(other) }
  }

  // They really are in the way, and none is named that has no part in that.
  claim every blocker in result {
    is_smallest_cause(term, wanted + [blocker.choice], blocker.along_with)
  }

  claim if is_possible(term, wanted) {
    every blocker in result { go_together(term, wanted, blocker.along_with) }
  }

  // Undoing them is enough.
  claim if is_possible(term, wanted) {
    go_together(
      term,
      wanted,
      choices.filter(choice => result.all(blocker => blocker.choice != choice)),
    )
  }

  var kept = List<Choice>(), found = List<Blocker>()
  for at, choice in choices {
    invariant if is_possible(term, wanted) { go_together(term, wanted, kept) }
    invariant every other in kept { choices.has(other) }
    invariant every done in choices[..at] {
      kept.has(done) or any blocker in found { blocker.choice == done }
    }

    fixed = wanted + [choice]
    if has_timetable(term, fixed, kept) {
      kept.push(choice)
    } else {
      along_with = smallest_cause(term, fixed, kept)
      proof fewer_go_together(term, wanted, kept, along_with)
      found.push(Blocker { choice, along_with })
    }
  }

  found
}
