// Works out which of a student's choices leave no timetable.
import ./search { Choice, Search, goes_with, is_possible, is_timetable, is_undone_by }
import ./term { SectionId, Term }

// A choice that's in the way. If `along_with` isn't empty, that's only because of those choices
// too.
pub data Blocker { choice: Choice, along_with: List<Choice> }

// There's a timetable that honors `fixed` and `others`.
pub spec fn go_together(term: Term, fixed: [Choice], others: [Choice]) -> Bool {
  any timetable: List<SectionId> {
    is_timetable(term, timetable, fixed) and is_timetable(term, timetable, others)
  }
}

// With `fixed`, the choices leave no timetable, and that takes every one of them.
pub spec fn is_smallest_cause(term: Term, fixed: [Choice], cause: [Choice]) -> Bool {
  not go_together(term, fixed, cause) and every choice in cause {
    go_together(term, fixed, cause.filter(other => other != choice))
  }
}

proof fn fewer_go_together(term: Term, fixed: [Choice], more: [Choice], fewer: [Choice]) {
  require every choice in fewer { more.has(choice) }
  claim if go_together(term, fixed, more) { go_together(term, fixed, fewer) }
}

// The searches for one explanation share their dead ends. Otherwise each busy time that has no part
// in a cause would take as long to let off as it took to find that there's no timetable.
fn has_timetable(edit searches: Search, term: Term, fixed: [Choice], others: [Choice]) -> Bool {
  proved require searches.is_true_of(term)
  claim searches.is_true_of(term)
  claim result == go_together(term, fixed, others)

  searches.find(term, fixed + others) is not none
}

// Leaves out each suspect in turn, and keeps it out if there's still no timetable.
fn smallest_cause(
  edit searches: Search,
  term: Term,
  fixed: [Choice],
  suspects: [Choice],
) -> List<Choice> {
  proved require searches.is_true_of(term), not go_together(term, fixed, suspects)
  claim searches.is_true_of(term)
  claim is_smallest_cause(term, fixed, result)
  claim every choice in result { suspects.has(choice) }

  var cause = copy suspects
  for at, suspect in suspects {
    // What's left is still a cause.
    invariant not go_together(term, fixed, cause)
    invariant every choice in cause { suspects.has(choice) }

    // Each suspect that was tried and kept is needed for that.
    invariant every choice in suspects[..at] {
      if cause.has(choice) {
        go_together(term, fixed, cause.filter(other => other != choice))
      }
    }

    without = cause.filter(other => other != suspect)

    // A choice that was needed before is still needed once there are fewer.
    prove every choice in suspects[..at] {
      if cause.has(choice) {
        go_together(term, fixed, without.filter(other => other != choice))
      }
    } by {
      fewer_go_together(
        term,
        fixed,
        cause.filter(other => other != choice),
        without.filter(other => other != choice),
      )
    }

    if not has_timetable(edit searches, term, fixed, without) { cause = without }
  }

  cause
}

// The choice is still there once the blockers have been withdrawn.
pub spec fn survives(term: Term, choice: Choice, undone: [Blocker]) -> Bool {
  every blocker in undone { not goes_with(term, choice, blocker.choice) }
}

pub spec fn left_after(term: Term, choices: [Choice], undone: [Blocker]) -> [Choice] {
  choices.filter(choice => survives(term, choice, undone))
}

// Only the student's own choices are blamed. They really are in the way, and none is named that has
// no part in that.
pub spec fn is_to_blame(term: Term, wanted: [Choice], choices: [Choice], blocker: Blocker) -> Bool {
  choices.has(blocker.choice)
    and (every other in blocker.along_with { choices.has(other) })
    and is_smallest_cause(term, wanted + [blocker.choice], blocker.along_with)
    and if is_possible(term, wanted) { go_together(term, wanted, blocker.along_with) } else { true }
}

pub spec fn has_pins_last(choices: [Choice]) -> Bool {
  every at, choice in choices {
    if choice is not :pin(_) {
      every earlier in choices[..at] { earlier is not :pin(_) }
    }
  }
}

pub spec fn follows_its_cause(choices: [Choice], blocker: Blocker) -> Bool {
  any at, choice in choices {
    choice == blocker.choice and every other in blocker.along_with { choices[..at].has(other) }
  }
}

// No blocker would go with another one anyway.
spec fn are_separate(term: Term, all: [Blocker]) -> Bool {
  every a in all {
    every b in all { a == b or not goes_with(term, a.choice, b.choice) }
  }
}

// Undoing all but this one wouldn't be enough.
pub spec fn is_needed(
  term: Term,
  wanted: [Choice],
  choices: [Choice],
  blocker: Blocker,
  all: [Blocker],
) -> Bool {
  not go_together(term, wanted, left_after(term, choices, all.filter(other => other != blocker)))
}

// Every blocker is one of the student's own choices, really is in the way, and has to be undone.
pub spec fn are_rightly_blamed(
  term: Term,
  wanted: [Choice],
  choices: [Choice],
  blockers: [Blocker],
) -> Bool {
  every blocker in blockers {
    is_to_blame(term, wanted, choices, blocker)
      and is_needed(term, wanted, choices, blocker, blockers)
  }
}

// A course or a busy time is only blamed if unpinning everything wouldn't help.
pub spec fn spares_courses(
  term: Term,
  wanted: [Choice],
  choices: [Choice],
  blockers: [Blocker],
) -> Bool {
  (every blocker in blockers { blocker.choice is :pin(_) })
    or not go_together(term, wanted, choices.filter(choice => choice is not :pin(_)))
}

// What's claimed of some blockers doesn't depend on the order of the choices.
pub proof fn order_is_ignored(
  term: Term,
  wanted: [Choice],
  sorted: [Choice],
  choices: [Choice],
  all: [Blocker],
) {
  require every choice: Choice { sorted.has(choice) == choices.has(choice) }
  require are_rightly_blamed(term, wanted, sorted, all), spares_courses(term, wanted, sorted, all)
  claim are_rightly_blamed(term, wanted, choices, all), spares_courses(term, wanted, choices, all)
  claim if go_together(term, wanted, left_after(term, sorted, all)) {
    go_together(term, wanted, left_after(term, choices, all))
  }

  fewer_go_together(term, wanted, left_after(term, sorted, all), left_after(term, choices, all))
  fewer_go_together(
    term,
    wanted,
    choices.filter(choice => choice is not :pin(_)),
    sorted.filter(choice => choice is not :pin(_)),
  )
  prove every blocker in all { is_needed(term, wanted, choices, blocker, all) } by {
    rest = all.filter(other => other != blocker)
    fewer_go_together(term, wanted, left_after(term, choices, rest), left_after(term, sorted, rest))
  }
}

// Any choices that include a blocker and its cause leave no timetable either.
pub proof fn cause_is_enough(
  term: Term,
  wanted: [Choice],
  choices: [Choice],
  blocker: Blocker,
  others: [Choice],
) {
  require is_to_blame(term, wanted, choices, blocker), others.has(blocker.choice)
  require every choice in blocker.along_with { others.has(choice) }
  claim not go_together(term, wanted, others)
}

proof fn needed_if_its_cause_survives(
  term: Term,
  wanted: [Choice],
  choices: [Choice],
  blocker: Blocker,
  all: [Blocker],
) {
  require is_to_blame(term, wanted, choices, blocker), are_separate(term, all), all.has(blocker)
  require every choice in blocker.along_with { survives(term, choice, all) }
  claim is_needed(term, wanted, choices, blocker, all)

  left = left_after(term, choices, all.filter(other => other != blocker))
  prove left.has(blocker.choice)
  prove every choice in blocker.along_with { left.has(choice) }
}

// Returns the choices that have to be undone before a timetable can honor `wanted`. Where there's
// more than one way, it spares those that come first in `choices`.
pub fn blockers(term: Term, wanted: [Choice], choices: [Choice]) -> List<Blocker> {
  // Pins come last, so it's known which of them go with a dropped course before any is weighed.
  proved require has_pins_last(choices)
  claim are_rightly_blamed(term, wanted, choices, result)
  claim spares_courses(term, wanted, choices, result)

  // Undoing them is enough.
  claim if is_possible(term, wanted) or left_after(term, choices, result).size > 0 {
    go_together(term, wanted, left_after(term, choices, result))
  }

  // A choice is only blamed for the sake of those before it.
  claim every blocker in result { follows_its_cause(choices, blocker) }
  claim if choices.size > 0 {
    survives(term, choices[0], result) == go_together(term, wanted, [choices[0]])
  }

  var kept = List<Choice>(), found = List<Blocker>(), searches = Search.new()
  for at, choice in choices {
    invariant if is_possible(term, wanted) or kept.size > 0 { go_together(term, wanted, kept) }
    invariant every other in kept { choices[..at].has(other) and survives(term, other, found) }
    invariant every done in choices[..at] { kept.has(done) or not survives(term, done, found) }
    invariant every blocker in found { choices[..at].has(blocker.choice) }
    invariant every blocker in found { is_to_blame(term, wanted, choices, blocker) }
    invariant every blocker in found {
      every other in blocker.along_with { kept.has(other) }
    }

    invariant are_separate(term, found)
    invariant if at > 0 {
      kept.has(choices[0]) == go_together(term, wanted, [choices[0]])
    }

    // A cause comes from what was kept, so it ranks above the choice that's blamed.
    invariant every blocker in found { follows_its_cause(choices, blocker) }

    // A pin that goes with a dropped course is in nobody's way.
    if found.any(blocker => is_undone_by(term, choice, blocker.choice)) { continue }

    fixed = wanted + [choice]
    if has_timetable(edit searches, term, fixed, kept) {
      kept.push(choice)
    } else {
      prove not kept.has(choice)
      prove if choice is not :pin(_) {
        not go_together(term, wanted, choices.filter(other => other is not :pin(_)))
      } by {
        fewer_go_together(
          term,
          wanted,
          choices.filter(other => other is not :pin(_)),
          kept + [choice],
        )
      }

      along_with = smallest_cause(edit searches, term, fixed, kept)
      prove every earlier in choices[..at] {
        earlier == choice or not goes_with(term, earlier, choice)
      }

      prove follows_its_cause(choices, Blocker { choice, along_with })
      found.push(Blocker { choice, along_with })
    }
  }

  proof fewer_go_together(term, wanted, kept, left_after(term, choices, found))
  prove every blocker in found { is_needed(term, wanted, choices, blocker, found) } by {
    needed_if_its_cause_survives(term, wanted, choices, blocker, found)
  }

  found
}
