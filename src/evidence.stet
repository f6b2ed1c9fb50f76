// Picks the facts that show why some choices leave no timetable.
import ./collision { Collision }
import ./plan { sections_of }
import ./rules { Conflict }
import ./search { Choice }
import ./term { Kind, SectionId, SlotId, Term, slot_of }

pub type Fact =
  // Two lectures, or two labs, of one course would be needed.
  | only_one(Kind)
  | wrong_lecture(lab: SectionId, lecture: SectionId)
  | collision(Collision)
  // The facts after this one rule out each section that could fill the slot.
  | none_left(SlotId)
  // No short list of facts shows it.
  | conflict_among_the_rest

// The choices have to leave no timetable.
pub fn against(term: Term, choices: [Choice]) -> List<Fact> {
  slots = choices.flat_map(choice => {
    sections_of(term, choice).group_by(id => slot_of(term, id)).values()
  })

  // The student has to be in these, since they're pinned or have no alternative.
  fixed = slots.filter(options => options.size == 1).map(options => options[0])
  for at, section in fixed {
    if first_conflict(term, section, fixed[at..]) is some(fact) { return [fact] }
    if first_busy_conflict(term, section, choices) is some(fact) { return [fact] }
  }

  var partial = List<Fact>()
  for options in slots {
    if options.any(section => fixed.has(section)) { continue }
    facts = options.filter_map(section => {
      first_conflict(term, section, [section])
        else first_conflict(term, section, fixed)
        else first_busy_conflict(term, section, choices)
    })

    if facts.size == options.size { return [Fact.none_left(slot_of(term, options[0]))] + facts }
    partial.append(facts)
  }

  partial + [Fact.conflict_among_the_rest]
}

fn first_conflict(term: Term, section: SectionId, others: [SectionId]) -> Fact? {
  for other in others {
    if rules.conflict(term, section, other) is some(found) {
      return fact_of(term, section, other, found)
    }
  }

  none
}

fn fact_of(term: Term, a: SectionId, b: SectionId, conflict: Conflict) -> Fact {
  match conflict {
    :alternatives => :only_one(term.sections[a].kind)
    :wrong_lecture if term.sections[a].kind is :lab => :wrong_lecture(a, b)
    :wrong_lecture => :wrong_lecture(b, a)
    :classes(i, j) => :collision(collision.between_classes(term, a, i, b, j))
  }
}

fn first_busy_conflict(term: Term, section: SectionId, choices: [Choice]) -> Fact? {
  for choice in choices {
    :busy(time) = choice else continue
    (at, day) = rules.busy_conflict(term, section, time) else continue
    return :collision(collision.with_busy_time(term, section, at, time, day))
  }

  none
}
