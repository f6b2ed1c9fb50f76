part of combinations

spec fn joins_all(term: Term, chosen: [SectionId], section: SectionId) -> Bool {
  every other in chosen { can_join(term, other, section) }
}

spec fn joining(term: Term, chosen: [SectionId], sections: [SectionId]) -> [SectionId] {
  sections.filter(section => joins_all(term, chosen, section))
}

spec fn is_taken(term: Term, place: SectionId, chosen: [SectionId]) -> Bool {
  any section in chosen { are_rivals(term, place, section) }
}

spec fn unfilled(term: Term, places: [SectionId], chosen: [SectionId]) -> Int {
  places.count(place => not is_taken(term, place, chosen))
}

proof fn joins_one_more(term: Term, chosen: [SectionId], added: SectionId, sections: [SectionId]) {
  claim joining(term, chosen + [added], sections)
    == fitting(term, added, joining(term, chosen, sections))
  decreases sections.size

  last = sections.last() else return
  joins_one_more(term, chosen, added, sections[..sections.size - 1])
  prove joins_all(term, chosen + [added], last)
    == (joins_all(term, chosen, last) and can_join(term, added, last))
}

proof fn conflict_stays(
  term: Term,
  choices: [Choice],
  chosen: [SectionId],
  undecided: [SectionId],
) {
  require not has_no_conflict(term, chosen)
  claim timetables_with(term, choices, chosen, undecided) == 0
  decreases undecided.size

  last = undecided.last() else return
  conflict_stays(term, choices, chosen, undecided[..undecided.size - 1])
  conflict_stays(term, choices, chosen + [last], undecided[..undecided.size - 1])
}

proof fn fills_one_place(
  term: Term,
  offered: [SectionId],
  places: [SectionId],
  chosen: [SectionId],
  section: SectionId,
) {
  require are_places(term, offered, places), offered.has(section), joins_all(term, chosen, section)
  claim unfilled(term, places, chosen + [section]) == unfilled(term, places, chosen) - 1

  prove every other in chosen { not are_rivals(term, other, section) }

  at = places.find_where(place => are_rivals(term, place, section)) else return
  prove every i, place in places { are_rivals(term, place, section) == (i == at) }
}

// Filling every place honors a choice, since a pin leaves no rival on offer.
proof fn honors_if_full(
  term: Term,
  choices: [Choice],
  offered: [SectionId],
  chosen: [SectionId],
  example: [SectionId],
) {
  require are_offers(term, choices, offered),
    is_timetable(term, example, choices),
    has_no_conflict(term, chosen)
  require every section in chosen { offered.has(section) }
  require every section in example {
    offered.has(section) or not plan.is_wanted(term, choices, section)
  }

  require every section in offered { is_taken(term, section, chosen) }
  claim is_timetable(term, chosen, choices)

  prove every choice in choices { search.honors(term, chosen, choice) } by {
    prove search.honors(term, example, choice)
    prove every section in example {
      if is_called_for(term, section, choice) { is_taken(term, section, chosen) }
    }

    if choice is :pin(pinned) {
      prove is_taken(term, pinned, chosen)
      prove every rival in chosen { compatible(term, pinned, rival) }
      prove every rival in chosen { rival == pinned or not are_rivals(term, pinned, rival) }
    }
  }
}

proof fn complete_if_full(
  term: Term,
  choices: [Choice],
  offered: [SectionId],
  places: [SectionId],
  chosen: [SectionId],
) {
  require are_offers(term, choices, offered), offered.size > 0, are_places(term, offered, places)
  require has_no_conflict(term, chosen), every section in chosen { offered.has(section) }
  claim is_timetable(term, chosen, choices) == (unfilled(term, places, chosen) == 0)

  if not is_timetable(term, chosen, choices) {
    prove plan.should_be_offered(term, choices, offered[0])
    prove every timetable: List<SectionId> {
      if is_timetable(term, timetable, choices) {
        any section in offered { not is_taken(term, section, chosen) }
      }
    } by {
      if every section in offered { is_taken(term, section, chosen) } {
        honors_if_full(term, choices, offered, chosen, timetable)
      }
    }
  }
}

proof fn completes(
  term: Term,
  choices: [Choice],
  offered: [SectionId],
  places: [SectionId],
  chosen: [SectionId],
  undecided: [SectionId],
) {
  require are_offers(term, choices, offered), offered.size > 0, are_places(term, offered, places)
  require has_no_conflict(term, chosen), every section in chosen { offered.has(section) }
  require every section in undecided { offered.has(section) }
  claim timetables_with(term, choices, chosen, undecided)
    == sets_of(term, joining(term, chosen, undecided), unfilled(term, places, chosen))
  decreases undecided.size

  if undecided.size == 0 {
    complete_if_full(term, choices, offered, places, chosen)
    return
  }

  (last, rest) = (undecided[undecided.size - 1], undecided[..undecided.size - 1])
  completes(term, choices, offered, places, chosen, rest)
  if joins_all(term, chosen, last) {
    prove every other in chosen { compatible(term, last, other) } by {
      rules.compatible_both_ways(term, last, other)
    }

    completes(term, choices, offered, places, chosen + [last], rest)
    fills_one_place(term, offered, places, chosen, last)
    joins_one_more(term, chosen, last, rest)
  } else {
    if not chosen.has(last) { conflict_stays(term, choices, chosen + [last], rest) }
  }
}
