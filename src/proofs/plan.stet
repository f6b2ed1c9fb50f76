part of plan

// A timetable is the only one left just when no section on offer has a rival.

spec fn have_no_rivals(term: Term, sections: [SectionId]) -> Bool {
  every a in sections {
    every b in sections { a == b or not are_rivals(term, a, b) }
  }
}

// Any timetable fills each slot with a section on offer, so it has those that have no rival.
proof fn has_every_offer(
  term: Term,
  choices: [Choice],
  offered: [SectionId],
  timetable: [SectionId],
) {
  require are_offers(term, choices, offered), have_no_rivals(term, offered)
  require is_timetable(term, timetable, choices)
  claim every section in offered { timetable.has(section) }
  claim is_timetable(term, offered, choices)
}

proof fn only_timetable_has_no_rivals(
  term: Term,
  choices: [Choice],
  offered: [SectionId],
  timetable: [SectionId],
) {
  require are_offers(term, choices, offered)
  claim if is_only_timetable(term, choices, timetable) { have_no_rivals(term, offered) } by {
    search.takes_only_one(term, timetable)
  }
}

// A pin shuts out its rivals, so it's the one choice that a move has to give up.

proof fn pin_shuts_out_rivals(term: Term, choices: [Choice], pinned: SectionId, rival: SectionId) {
  require pinned != rival, are_rivals(term, pinned, rival)
  claim if choices.has(:pin(pinned)) { not is_in_a_timetable(term, choices, rival) }
}

// A rival's pin shuts the section out by itself, so it's never part of another blocker's cause.
proof fn outlasts_a_move(
  term: Term,
  choices: [Choice],
  blocker: Blocker,
  from: SectionId,
  to: SectionId,
) {
  spec wanted = [Choice.pin(to)]

  require blame.is_to_blame(term, wanted, choices, blocker), blocker.choice != :pin(from)

  claim not can_move(term, choices, from, to)

  if can_move(term, choices, from, to) {
    pin_shuts_out_rivals(term, blocker.along_with, from, to)
    blame.cause_is_enough(
      term,
      wanted,
      choices,
      blocker,
      choices.filter(choice => choice != :pin(from)),
    )
  }
}
