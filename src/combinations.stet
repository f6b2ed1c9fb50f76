// Says what the number of complete timetables is. Nothing here runs: `counting` is proved against
// it.
part proofs/combinations

import ./plan { are_offers }
import ./rules { compatible }
import ./search { Choice, are_rivals, has_no_conflict, is_called_for, is_timetable }
import ./term { SectionId, Term }

// Tries every way to add some of `undecided` to `chosen`, and counts those that are timetables.
pub spec fn timetables_with(
  term: Term,
  choices: [Choice],
  chosen: [SectionId],
  undecided: [SectionId],
) -> Int {
  decreases undecided.size

  last = undecided.last() else return if is_timetable(term, chosen, choices) { 1 } else { 0 }
  rest = undecided[..undecided.size - 1]
  without = timetables_with(term, choices, chosen, rest)
  if chosen.has(last) {
    without
  } else {
    without + timetables_with(term, choices, chosen + [last], rest)
  }
}

pub spec fn can_join(term: Term, a: SectionId, b: SectionId) -> Bool {
  a != b and compatible(term, a, b)
}

pub spec fn fitting(term: Term, section: SectionId, others: [SectionId]) -> [SectionId] {
  others.filter(other => can_join(term, section, other))
}

// The number of ways to take `size` of the sections, so that every two of them are compatible.
pub spec fn sets_of(term: Term, sections: [SectionId], size: Int) -> Int {
  decreases sections.size

  last = sections.last() else return if size == 0 { 1 } else { 0 }
  rest = sections[..sections.size - 1]
  sets_of(term, rest, size) + sets_of(term, fitting(term, last, rest), size - 1)
}

// `samples` has just one of the sections for each slot among them.
pub spec fn are_samples(term: Term, sections: [SectionId], samples: [SectionId]) -> Bool {
  (every section in sections {
    any sample in samples { are_rivals(term, sample, section) }
  })
    and every i, sample in samples {
      sections.has(sample)
        and every j, other in samples { i == j or not are_rivals(term, sample, other) }
    }
}

// Among the sections on offer, the timetables are the compatible sets with one for each slot.
pub proof fn timetables_are_sets(
  term: Term,
  choices: [Choice],
  offered: [SectionId],
  samples: [SectionId],
) {
  require are_offers(term, choices, offered), offered.size > 0, are_samples(term, offered, samples)
  claim timetables_with(term, choices, [], offered) == sets_of(term, offered, samples.size) by {
    completes(term, choices, offered, samples, [], offered)
    prove unfilled(term, samples, []) == samples.size
  }

  claim every section in offered {
    timetables_with(term, choices, [section], offered)
      == sets_of(term, fitting(term, section, offered), samples.size - 1)
  } by {
    completes(term, choices, offered, samples, [section], offered)
    prove joining(term, [section], offered) == fitting(term, section, offered)
    fills_one_slot(term, offered, samples, [], section)
  }
}
