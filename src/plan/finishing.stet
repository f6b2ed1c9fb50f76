part of plan

// Which sections are settled, and when just one timetable is left.

// This is a complete timetable of the chosen courses, and there's no other.
pub spec fn is_only_timetable(term: Term, choices: [Choice], timetable: [SectionId]) -> Bool {
  timetable.size > 0
    and is_timetable(term, timetable, choices)
    and (every section in timetable { is_wanted(term, choices, section) })
    and every other: List<SectionId> {
      if is_timetable(term, other, choices) {
        every section: SectionId {
          if is_wanted(term, choices, section) { other.has(section) == timetable.has(section) }
        }
      }
    }
}

fn Plan.has_rival_on_offer(self, section: SectionId) -> Bool {
  @offered.any(other => other != section and slot_of(@term, other) == slot_of(@term, section))
}

// Returns the sections that are pinned, or are the only lecture or lab that their course has left.
pub fn Plan.settled(self) -> List<SectionId> {
  claim every section: SectionId {
    result.has(section)
      == (@choices.has(:pin(section))
        or (@offered.has(section) and every other in @offered {
          other == section or not are_rivals(@term, section, other)
        }))
  }

  var settled = @offered.filter(id => not @has_rival_on_offer(id))
  for choice in @choices {
    if choice is :pin(section) { settled.push_unique(section) }
  }

  settled
}

// Returns the timetable once it's the only one left. The last options needn't be pinned.
pub fn Plan.finished(self) -> List<SectionId>? {
  claim if result is some(timetable) {
    is_timetable(@term, timetable, @choices)
      and every section: SectionId { timetable.has(section) == @offered.has(section) }
  }

  // It finishes exactly when one timetable is left.
  claim if result is some(timetable) {
    is_only_timetable(@term, @choices, timetable)
  } else {
    every timetable: List<SectionId> { not is_only_timetable(@term, @choices, timetable) }
  }

  if @offered.is_empty() { return none }
  if @offered.any(section => @has_rival_on_offer(section)) {
    prove every timetable: List<SectionId> {
      not is_only_timetable(@term, @choices, timetable)
    } by {
      only_timetable_has_no_rivals(@term, @choices, @offered, timetable)
    }

    return none
  }

  prove every other: List<SectionId> {
    if is_timetable(@term, other, @choices) {
      is_timetable(@term, @offered, @choices) and every section in @offered { other.has(section) }
    }
  } by {
    has_every_offer(@term, @choices, @offered, other)
  }

  @offered
}
