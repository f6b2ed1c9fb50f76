part of combinations

spec fn joins_all(term: Term, chosen: [SectionId], section: SectionId) -> Bool {
  every other in chosen { can_join(term, other, section) }
}

spec fn joining(term: Term, chosen: [SectionId], sections: [SectionId]) -> [SectionId] {
  sections.filter(section => joins_all(term, chosen, section))
}

spec fn is_taken(term: Term, sample: SectionId, chosen: [SectionId]) -> Bool {
  any section in chosen { are_rivals(term, sample, section) }
}

spec fn unfilled(term: Term, samples: [SectionId], chosen: [SectionId]) -> Int {
  samples.count(sample => not is_taken(term, sample, chosen))
}

proof fn joins_one_more(term: Term, chosen: [SectionId], added: SectionId, sections: [SectionId]) {
  claim joining(term, chosen + [added], sections)
    == fitting(term, added, joining(term, chosen, sections))
  decreases sections.size

  last = sections.last() else return
  joins_one_more(term, chosen, added, sections[..sections.size - 1])
  prove joins_all(term, chosen + [added], last)
    == (joins_all(term, chosen, last) and can_join(term, added, last))
}

proof fn conflict_stays(
  term: Term,
  choices: [Choice],
  chosen: [SectionId],
  undecided: [SectionId],
) {
  require not has_no_conflict(term, chosen)
  claim timetables_with(term, choices, chosen, undecided) == 0
  decreases undecided.size

  last = undecided.last() else return
  conflict_stays(term, choices, chosen, undecided[..undecided.size - 1])
  conflict_stays(term, choices, chosen + [last], undecided[..undecided.size - 1])
}

proof fn fills_one_slot(
  term: Term,
  offered: [SectionId],
  samples: [SectionId],
  chosen: [SectionId],
  section: SectionId,
) {
  require are_samples(term, offered, samples),
    offered.has(section),
    joins_all(term, chosen, section)
  claim unfilled(term, samples, chosen + [section]) == unfilled(term, samples, chosen) - 1

  prove every other in chosen { not are_rivals(term, other, section) }
}

// Filling every slot honors a choice, since a pin leaves no rival on offer.
proof fn honors_if_full(
  term: Term,
  choices: [Choice],
  offered: [SectionId],
  chosen: [SectionId],
  example: [SectionId],
) {
  require are_offers(term, choices, offered),
    is_timetable(term, example, choices),
    has_no_conflict(term, chosen)
  require every section in chosen { offered.has(section) }
  require every section in example {
    offered.has(section) or not plan.is_wanted(term, choices, section)
  }

  require every section in offered { is_taken(term, section, chosen) }
  claim is_timetable(term, chosen, choices)

  prove every choice in choices { search.honors(term, chosen, choice) } by {
    prove search.honors(term, example, choice)
    prove every section in example {
      if is_called_for(term, section, choice) { is_taken(term, section, chosen) }
    }

    if choice is :pin(pinned) {
      prove is_taken(term, pinned, chosen)
      prove every rival in chosen { compatible(term, pinned, rival) }
      prove every rival in chosen { rival == pinned or not are_rivals(term, pinned, rival) }
    }
  }
}

proof fn complete_if_full(
  term: Term,
  choices: [Choice],
  offered: [SectionId],
  samples: [SectionId],
  chosen: [SectionId],
) {
  require are_offers(term, choices, offered), offered.size > 0, are_samples(term, offered, samples)
  require has_no_conflict(term, chosen), every section in chosen { offered.has(section) }
  claim is_timetable(term, chosen, choices) == (unfilled(term, samples, chosen) == 0)

  if not is_timetable(term, chosen, choices) {
    prove plan.should_be_offered(term, choices, offered[0])
    prove every timetable: List<SectionId> {
      if is_timetable(term, timetable, choices) {
        any section in offered { not is_taken(term, section, chosen) }
      }
    } by {
      if every section in offered { is_taken(term, section, chosen) } {
        honors_if_full(term, choices, offered, chosen, timetable)
      }
    }
  }
}

proof fn completes(
  term: Term,
  choices: [Choice],
  offered: [SectionId],
  samples: [SectionId],
  chosen: [SectionId],
  undecided: [SectionId],
) {
  require are_offers(term, choices, offered), offered.size > 0, are_samples(term, offered, samples)
  require has_no_conflict(term, chosen), every section in chosen { offered.has(section) }
  require every section in undecided { offered.has(section) }
  claim timetables_with(term, choices, chosen, undecided)
    == sets_of(term, joining(term, chosen, undecided), unfilled(term, samples, chosen))
  decreases undecided.size

  if undecided.size == 0 {
    complete_if_full(term, choices, offered, samples, chosen)
    return
  }

  (last, rest) = (undecided[undecided.size - 1], undecided[..undecided.size - 1])
  completes(term, choices, offered, samples, chosen, rest)
  if joins_all(term, chosen, last) {
    prove every other in chosen { compatible(term, last, other) } by {
      rules.compatible_both_ways(term, last, other)
    }

    completes(term, choices, offered, samples, chosen + [last], rest)
    fills_one_slot(term, offered, samples, chosen, last)
    joins_one_more(term, chosen, last, rest)
  } else {
    if not chosen.has(last) { conflict_stays(term, choices, chosen + [last], rest) }
  }
}
