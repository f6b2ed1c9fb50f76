part of plan

// Moving a pin to another lecture or lab of its course.

// The two are lectures, or labs, of one course. `from` is pinned, and a complete timetable has `to`
// and honors every other choice.
spec fn can_move(term: Term, choices: [Choice], from: SectionId, to: SectionId) -> Bool {
  from != to
    and are_rivals(term, from, to)
    and choices.has(:pin(from))
    and is_in_a_timetable(term, choices.filter(choice => choice != :pin(from)), to)
}

// Returns the lecture or lab of its course that's pinned in place of this one.
fn Plan.pinned_rival(self, section: SectionId) -> SectionId? {
  claim if result is some(rival) {
    rival != section and are_rivals(@term, rival, section) and @choices.has(:pin(rival))
  }

  claim every from: SectionId {
    if can_move(@term, @choices, from, section) { result == from }
  }

  for choice in @choices {
    :pin(other) = choice else continue
    if other == section or slot_of(@term, other) != slot_of(@term, section) { continue }
    prove every from: SectionId {
      if can_move(@term, @choices, from, section) { other == from }
    } by {
      pin_shuts_out_rivals(@term, @choices.filter(kept => kept != :pin(from)), other, section)
    }

    return other
  }

  none
}

// Moves a rival's pin to this section, and returns that rival. Returns none, and changes nothing,
// if no rival is pinned or the move would leave no timetable.
pub fn Plan.move_pin(edit self, to: SectionId) -> SectionId? {
  claim every from: SectionId { (result == from) == can_move(@term, old @choices, from, to) }

  // Every other choice is kept, in its order, and the moved pin is the latest.
  claim @choices
    == if result is some(from) {
      (old @choices).filter(choice => choice != :pin(from)) + [Choice.pin(to)]
    } else {
      old @choices
    }

  // A move never leads to a dead end.
  claim if result is not none { is_possible(@term, @choices) and @offered.has(to) }

  from = try @pinned_rival(to)
  choices = @choices.filter(choice => choice != :pin(from)) + [Choice.pin(to)]
  offered = offers(@term, choices)
  if not offered.has(to) { return none }
  (@choices, @offered) = (choices, offered)
  from
}

// Says whether `move_pin` would move one, from the section's blockers and without another search.
pub fn Plan.can_move_pin(self, to: SectionId, blockers: [Blocker]) -> Bool {
  proved require are_rightly_blamed(@term, [Choice.pin(to)], @choices, blockers)
  proved require are_enough(@term, @choices, to, blockers)
  claim result == any from: SectionId { can_move(@term, @choices, from, to) }

  from = @pinned_rival(to) else return false
  spec others = @choices.filter(choice => choice != :pin(from))
  spec left = left_after(@term, @choices, blockers)

  // If only that pin is blamed, unpinning it is enough.
  prove @choices.has(:course(@term.sections[to].course))
  prove if every blocker in blockers { blocker.choice == :pin(from) } {
    is_in_a_timetable(@term, others, to)
  } by {
    prove should_be_offered(@term, left, to)
    prove every choice in others { left.has(choice) }
  }

  // Any other blocker would still be in the way.
  prove every blocker in blockers {
    if blocker.choice != :pin(from) { not is_in_a_timetable(@term, others, to) }
  } by {
    outlasts_a_move(@term, @choices, blocker, from, to)
  }

  blockers.all(blocker => blocker.choice == :pin(from))
}
