// One student's choices, and the sections that those leave on offer.
part plan/blaming, plan/finishing, plan/moving, proofs/plan

import ./blame { Blocker, are_rightly_blamed, go_together, left_after, spares_courses }
import ./busy { BusyTime }
import ./search { Choice, Search, are_rivals, goes_with, is_called_for, is_possible, is_timetable }
import ./term { CourseId, SectionId, Term, is_well_filed, slot_of }

pub const max_courses = 6
pub const max_busy_times = 12

// The section is a lecture or a lab of a chosen course.
pub spec fn is_wanted(term: Term, choices: [Choice], section: SectionId) -> Bool {
  any choice in choices { is_called_for(term, section, choice) }
}

// The section belongs to a chosen course, and to a complete timetable that honors every choice.
pub spec fn should_be_offered(term: Term, choices: [Choice], section: SectionId) -> Bool {
  is_wanted(term, choices, section) and any timetable: List<SectionId> {
    is_timetable(term, timetable, choices) and timetable.has(section)
  }
}

// These are the sections to offer, each of them once.
pub spec fn are_offers(term: Term, choices: [Choice], offered: [SectionId]) -> Bool {
  is_well_filed(term) and offered.all_distinct(section => section) and every section: SectionId {
    offered.has(section) == should_be_offered(term, choices, section)
  }
}

// A pin is never left without its course.
spec fn pins_have_courses(term: Term, choices: [Choice]) -> Bool {
  every choice in choices {
    if choice is :pin(section) {
      any other in choices { other is :course(_) and is_called_for(term, section, other) }
    }
  }
}

// The term is frozen so that a plan is cheap to copy.
pub type Plan {
  pub readonly term: Frozen<Term>,
  pub readonly choices: List<Choice> = [],
  pub readonly offered: List<SectionId> = [],
}
  claim @choices.count(choice => choice is :course(_)) <= 6
  claim @choices.count(choice => choice is :busy(_)) <= 12
  claim pins_have_courses(@term, @choices)
  claim every method { identical(@term, old @term) }
  claim are_offers(@term, @choices, @offered)

pub fn Plan.new(take term: Frozen<Term>) -> Plan {
  proved require is_well_filed(term)
  claim result.choices.size == 0 and identical(result.term, old term)

  Plan { term }
}

// Returns the sections that a choice could put in the timetable, with lectures first.
pub fn sections_of(term: Term, choice: Choice) -> List<SectionId> {
  claim every section: SectionId { result.has(section) == is_called_for(term, section, choice) }

  match choice {
    :pin(section) => [section]
    :course(course) => term.courses[course].lectures + term.courses[course].labs
    :busy(_) => []
  }
}

fn candidates(term: Term, choices: [Choice]) -> List<SectionId> {
  claim every section: SectionId {
    result.has(section) == any choice in choices { is_called_for(term, section, choice) }
  }

  var sections = List<SectionId>()
  for choice in choices {
    unseen = sections_of(term, choice).filter(section => not sections.has(section))
    sections.append(unseen)
  }

  sections
}

spec fn is_in_a_timetable(term: Term, choices: [Choice], section: SectionId) -> Bool {
  any timetable: List<SectionId> {
    is_timetable(term, timetable, choices) and timetable.has(section)
  }
}

fn offers(term: Term, choices: [Choice]) -> List<SectionId> {
  claim every section: SectionId {
    result.has(section) == should_be_offered(term, choices, section)
  }

  claim result.all_distinct(section => section)

  // Finding that there's no timetable is the slow case, so it's only done once.
  var searches = Search.new()
  if searches.find(term, choices) is none { return [] }

  // The searches share their dead ends, and a timetable that's found answers for all its sections.
  var placed = List<SectionId>(), offered = List<SectionId>()
  sections = candidates(term, choices)
  for at, section in sections {
    invariant every other in placed { is_in_a_timetable(term, choices, other) }
    invariant every other: SectionId {
      offered.has(other) == (sections[..at].has(other) and is_in_a_timetable(term, choices, other))
    }

    if not placed.has(section) {
      placed.append(searches.find(term, choices + [Choice.pin(section)]) else continue)
    }

    offered.push_unique(section)
  }

  offered
}

fn Plan.choose(edit self, take choices: List<Choice>) {
  proved require choices.count(choice => choice is :course(_)) <= max_courses
  proved require choices.count(choice => choice is :busy(_)) <= max_busy_times
  proved require pins_have_courses(@term, choices)
  claim @choices == choices and identical(@term, old @term)

  @offered = offers(@term, choices)
  @choices = choices
}

pub fn Plan.courses(self) -> List<CourseId> {
  claim every course: CourseId { result.has(course) == @choices.has(:course(course)) }

  @choices.filter_map(choice => if choice is :course(course) { course } else { none })
}

// They're in the order that they were added.
pub fn Plan.busy_times(self) -> List<BusyTime> {
  claim every time: BusyTime { result.has(time) == @choices.has(:busy(time)) }

  @choices.filter_map(choice => if choice is :busy(time) { copy time } else { none })
}

// Busy times alone are never in conflict, so this takes a course.
pub fn Plan.has_no_timetable(self) -> Bool {
  @offered.is_empty() and @choices.any(choice => choice is :course(_))
}

pub fn Plan.is_pinned(self, section: SectionId) -> Bool { @choices.has(:pin(section)) }

// Adds a course even if it leaves no timetable, so that the adviser can find out why. Returns false
// if there's no room for another.
pub fn Plan.pick(edit self, course: CourseId) -> Bool {
  claim result == @choices.has(:course(course))
  claim result or @choices.count(choice => choice is :course(_)) == 6

  // Every other choice is kept, in its order.
  claim @choices
    == if result and not (old @choices).has(:course(course)) {
      old @choices + [Choice.course(course)]
    } else {
      old @choices
    }

  if @choices.has(:course(course)) { return true }
  if @choices.count(choice => choice is :course(_)) == max_courses { return false }
  @choose(@choices + [Choice.course(course)])
  true
}

// Returns false, and changes nothing, if the section isn't on offer.
pub fn Plan.pin(edit self, section: SectionId) -> Bool {
  claim result == (old @offered).has(section)
  claim if result { @choices.has(:pin(section)) }

  // Every other choice is kept, in its order.
  claim @choices
    == if result and not (old @choices).has(:pin(section)) {
      old @choices + [Choice.pin(section)]
    } else {
      old @choices
    }

  // A pin never leads to a dead end.
  claim if result { is_possible(@term, @choices) }

  if not @offered.has(section) { return false }
  if not @is_pinned(section) { @choose(@choices + [Choice.pin(section)]) }
  true
}

// The same line can be entered twice, and each is then a choice of its own, to blame or remove.
fn Plan.new_choice_for(self, time: BusyTime) -> Choice {
  claim result is :busy(new) and new == BusyTime { ..time, repeat: new.repeat }
  claim not @choices.has(result)

  taken = @busy_times()
  var new = copy time
  while taken.has(new) { new.repeat += 1 }
  :busy(new)
}

// Adds a busy time even if it hits a pin or leaves no timetable. Returns false if there's no room
// for another.
pub fn Plan.add_busy_time(edit self, time: BusyTime) -> Bool {
  claim result == ((old @choices).count(choice => choice is :busy(_)) < 12)

  // Every other choice is kept, in its order.
  claim if result {
    @choices.last() is some(:busy(added))
      and added == BusyTime { ..time, repeat: added.repeat }
      and not (old @choices).has(:busy(added))
      and @choices == old @choices + [Choice.busy(added)]
  } else {
    @choices == old @choices
  }

  if @choices.count(choice => choice is :busy(_)) == max_busy_times { return false }
  @choose(@choices + [@new_choice_for(time)])
  true
}

pub fn Plan.change_busy_time(edit self, earlier: BusyTime, time: BusyTime) {
  // It keeps its place, and so does every other choice. It can't be taken for any of them.
  claim any at, choice in old @choices {
    choice == :busy(earlier)
      and @choices.get(at) is some(:busy(changed))
      and changed == BusyTime { ..time, repeat: changed.repeat }
      and not (old @choices).has(:busy(changed))
      and @choices == (old @choices).with_item_at(at, :busy(changed))
  }

  at = @choices.find(:busy(earlier)) else panic("only the student's own can be changed")
  var choices = copy @choices
  choices[at] = @new_choice_for(time)
  @choose(choices)
}

// Unpins a section, removes a busy time, or drops a course along with its pins.
pub fn Plan.withdraw(edit self, withdrawn: Choice) {
  claim @choices == (old @choices).filter(choice => not goes_with(@term, choice, withdrawn))

  // Only dropping a course ever takes a section off offer.
  claim if withdrawn is not :course(_) {
    every section in old @offered { @offered.has(section) }
  }

  @choose(@choices.filter(choice => not search.is_undone_by(@term, choice, withdrawn)))
}
