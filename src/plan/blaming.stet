part of plan

// Which of the student's choices to blame. `blame` finds them, once they're ranked here.

// Blame falls on the choices that rank last, which are the easiest to give up.
fn rank(choice: Choice) -> Int {
  match choice {
    :busy(_) => 1
    :course(_) => 2
    :pin(_) => 3
  }
}

// If a timetable of its own course has the section, withdrawing the blockers puts it on offer.
// Otherwise that course is what's blamed.
pub spec fn are_enough(
  term: Term,
  choices: [Choice],
  section: SectionId,
  blockers: [Blocker],
) -> Bool {
  shut_out = term.sections.get(Int(section)) else return false
  own = Choice.course(shut_out.course)
  not choices.has(own)
    or if go_together(term, [Choice.pin(section)], [own]) {
      should_be_offered(term, left_after(term, choices, blockers), section)
    } else {
      any blocker in blockers { blocker.choice == own }
    }
}

// Returns the choices that shut a section out.
pub fn Plan.blockers_of(self, section: SectionId) -> List<Blocker> {
  spec wanted = [Choice.pin(section)]
  spec own = Choice.course(@term.sections[section].course)
  spec hardest = @choices.filter(choice => choice is :busy(_) or choice == own)
  claim are_rightly_blamed(@term, wanted, @choices, result)
  claim spares_courses(@term, wanted, @choices, result)

  // A busy time is only blamed if unpinning everything and dropping every other course wouldn't
  // help.
  claim (every blocker in result { blocker.choice is not :busy(_) })
    or not go_together(@term, wanted, hardest)

  claim are_enough(@term, @choices, section, result)

  own_course = Choice.course(@term.sections[section].course)
  by_importance = @choices.sorted_by(choice => if choice == own_course { 0 } else { rank(choice) })
  found = blame.blockers(@term, [:pin(section)], by_importance)
  proof blame.order_is_ignored(@term, wanted, by_importance, @choices, found)
  prove if @choices.has(own) { by_importance[0] == own }

  prove every blocker in found {
    if blocker.choice is :busy(_) { not go_together(@term, wanted, hardest) }
  } by {
    blame.cause_is_enough(@term, wanted, by_importance, blocker, hardest)
  }

  prove is_called_for(@term, section, own)
  found
}

// Returns the choices that leave the student with no timetable at all.
pub fn Plan.blockers(self) -> List<Blocker> {
  claim are_rightly_blamed(@term, [], @choices, result)
  claim spares_courses(@term, [], @choices, result)
  claim is_possible(@term, left_after(@term, @choices, result))
  claim every blocker in result { blocker.choice is not :busy(_) }

  by_importance = @choices.sorted_by(rank)
  found = blame.blockers(@term, [], by_importance)
  proof blame.order_is_ignored(@term, [], by_importance, @choices, found)
  prove is_timetable(@term, [], [])

  // Only busy times come before one, and a timetable with no classes keeps them all free.
  spec busy_only = @choices.filter(choice => choice is :busy(_))
  prove is_timetable(@term, [], busy_only)
  prove every blocker in found { blocker.choice is not :busy(_) } by {
    if blocker.choice is :busy(_) {
      blame.cause_is_enough(@term, [], by_importance, blocker, busy_only)
    }
  }

  found
}
