// Finds a timetable for a student's choices, or shows that there's none.
import ./busy { BusyTime }
import ./rules { compatible, keeps_free }
import ./term { CourseId, SectionId, SlotId, Term, is_filed_as, is_well_filed, slot_of }

pub type Choice = course(CourseId) | pin(SectionId) | busy(BusyTime)

// A course needs one of its lectures if it has any, and likewise one of its labs.
spec fn has_one_of(timetable: [SectionId], sections: [SectionId]) -> Bool {
  sections.size == 0 or any section in sections { timetable.has(section) }
}

pub spec fn honors(term: Term, timetable: [SectionId], choice: Choice) -> Bool {
  match choice {
    :pin(section) => timetable.has(section)
    :course(id) => term.courses.get(Int(id)) is some(course)
      and has_one_of(timetable, course.lectures)
      and has_one_of(timetable, course.labs)
    :busy(time) => every section in timetable { keeps_free(term, section, time) }
  }
}

pub spec fn has_no_conflict(term: Term, timetable: [SectionId]) -> Bool {
  every a in timetable {
    every b in timetable { compatible(term, a, b) }
  }
}

pub spec fn is_timetable(term: Term, timetable: [SectionId], choices: [Choice]) -> Bool {
  has_no_conflict(term, timetable) and every choice in choices { honors(term, timetable, choice) }
}

pub spec fn is_possible(term: Term, choices: [Choice]) -> Bool {
  any timetable: List<SectionId> { is_timetable(term, timetable, choices) }
}

// The section is pinned, or it's a lecture or a lab of a course that was chosen.
pub spec fn is_called_for(term: Term, section: SectionId, choice: Choice) -> Bool {
  match choice {
    :pin(pinned) => section == pinned
    :course(id) => term.courses.get(Int(id)) is some(course)
      and (course.lectures.has(section) or course.labs.has(section))
    :busy(_) => false
  }
}

// They're both lectures, or both labs, of one course.
pub spec fn are_rivals(term: Term, a: SectionId, b: SectionId) -> Bool {
  term.sections.get(Int(a)) is some(section) and is_filed_as(term, b, section.course, section.kind)
}

// Nobody is put in two lecture groups, or two labs, of one course.
pub proof fn takes_only_one(term: Term, timetable: [SectionId]) {
  require has_no_conflict(term, timetable)
  claim every a in timetable {
    every b in timetable { a == b or not are_rivals(term, a, b) }
  }
}

// A student in a tied lab is always in one of its lecture groups too.
pub proof fn has_the_tied_lecture(term: Term, timetable: [SectionId], lab: SectionId) {
  require is_well_filed(term), timetable.has(lab), Int(lab) < term.sections.size
  require is_timetable(term, timetable, [:course(term.sections[lab].course)])
  claim term.sections[lab].tied_to.size == 0
    or any lecture in term.sections[lab].tied_to { timetable.has(lecture) }
}

// Withdrawing a choice takes it away, and if it's a course, that course's pins too.
pub spec fn goes_with(term: Term, choice: Choice, withdrawn: Choice) -> Bool {
  choice == withdrawn or (choice is :pin(section) and is_called_for(term, section, withdrawn))
}

pub fn is_undone_by(term: Term, choice: Choice, withdrawn: Choice) -> Bool {
  claim result == goes_with(term, choice, withdrawn)

  (:pin(section), :course(course)) = (choice, withdrawn) else return choice == withdrawn
  term.courses[course].lectures.has(section) or term.courses[course].labs.has(section)
}

// A slot in the timetable, which one of `options` has to fill.
pub data Slot { id: SlotId, options: List<SectionId> }

spec fn is_filled(timetable: [SectionId], slot: Slot) -> Bool {
  any option in slot.options { timetable.has(option) }
}

spec fn fills(timetable: [SectionId], slots: [Slot]) -> Bool {
  every slot in slots {
    any option in slot.options { timetable.has(option) }
  }
}

spec fn is_dead_end(term: Term, slots: [Slot]) -> Bool {
  every timetable: List<SectionId> {
    not (has_no_conflict(term, timetable) and fills(timetable, slots))
  }
}

fn slots_for(term: Term, choices: [Choice]) -> List<Slot> {
  claim every timetable: List<SectionId> {
    fills(timetable, result)
      == every choice in choices { choice is :busy(_) or honors(term, timetable, choice) }
  }

  claim every slot in result {
    every option in slot.options {
      any choice in choices { is_called_for(term, option, choice) }
    }
  }

  var slots = List<Slot>()
  for choice in choices {
    match choice {
      :pin(section) => slots.push(Slot { id: slot_of(term, section), options: [section] })
      :course(course) => {
        (lectures, labs) = (term.courses[course].lectures, term.courses[course].labs)
        if lectures.size > 0 {
          slots.push(Slot { id: (course, :lecture), options: lectures })
        }

        if labs.size > 0 { slots.push(Slot { id: (course, :lab), options: labs }) }
      }
      :busy(_) => {}
    }
  }

  slots
}

spec fn keeps_all_free(term: Term, section: SectionId, choices: [Choice]) -> Bool {
  every choice in choices {
    if choice is :busy(time) { keeps_free(term, section, time) }
  }
}

fn is_ruled_out(term: Term, section: SectionId, choices: [Choice]) -> Bool {
  claim result == not keeps_all_free(term, section, choices)

  choices.any(
    choice => choice is :busy(time) and rules.busy_conflict(term, section, time) is not none
  )
}

// Takes away the options that are in the way of a busy time. What's left can be searched without
// regard to them, so what a search learns holds for any busy times.
fn around_busy_times(term: Term, take slots: List<Slot>, choices: [Choice]) -> List<Slot> {
  claim result.size == slots.size
  claim every at, slot in result {
    every option: SectionId {
      slot.options.has(option)
        == (slots[at].options.has(option) and keeps_all_free(term, option, choices))
    }
  }

  if not choices.any(choice => choice is :busy(_)) { return slots }
  slots.map(slot => {
    options = slot.options.filter(option => not is_ruled_out(term, option, choices))
    Slot { id: slot.id, options }
  })
}

// Returns what's left to fill once `chosen` has filled the slot at `filled`.
fn slots_after(term: Term, slots: [Slot], filled: Size, chosen: SectionId) -> List<Slot> {
  require filled < slots.size
  claim result.size == slots.size - 1
  claim every at, slot in result {
    every option: SectionId {
      slot.options.has(option)
        == (slots[if at < filled { at } else { at + 1 }].options.has(option)
          and compatible(term, chosen, option))
    }
  }

  List.filled_by(slots.size - 1, at => {
    slot = slots[if at < filled { at } else { at + 1 }]
    options = slot.options.filter(option => rules.conflict(term, chosen, option) is none)
    Slot { id: slot.id, options }
  })
}

// What searches of one term have learned from their failures.
pub type Search {
  // Parallel labs leave the same options behind them. Without this, a search for six labs in five
  // afternoons would try every room on every afternoon.
  dead_ends: Set<List<Slot>> = Set(),
  failures: Map<SlotId, Int> = Map(),
}

pub spec fn Search.is_true_of(self, term: Term) -> Bool {
  every known in @dead_ends { is_dead_end(term, known) }
}

pub fn Search.new() -> Search {
  claim every term: Term { result.is_true_of(term) }

  Search {}
}

// Returns the slot to fill next. Those with no choice left come first. After them, starting with
// those that keep failing means that courses which can't be taken together aren't tried again for
// each arrangement of the others.
fn Search.hardest(self, slots: [Slot]) -> Size? {
  slots.find_min_by(slot => {
    F64(slot.options.size - 1) / (1.0 + F64(@failures.get(slot.id) else 0))
  })
}

fn Search.fill(edit self, term: Term, slots: List<Slot>) -> List<SectionId>? {
  proved require @is_true_of(term)
  claim @is_true_of(term)
  claim if result is some(timetable) {
    has_no_conflict(term, timetable) and fills(timetable, slots) and every section in timetable {
      any slot in slots { slot.options.has(section) }
    }
  } else {
    is_dead_end(term, slots)
  }

  if @dead_ends.has(slots) { return none }
  at = @hardest(slots) else return some([])
  for tried, option in slots[at].options {
    // No timetable fills the slots with an option that has been tried.
    invariant every timetable: List<SectionId> {
      if has_no_conflict(term, timetable) and fills(timetable, slots) {
        every failed in slots[at].options[..tried] { not timetable.has(failed) }
      }
    }

    if rules.conflict(term, option, option) is not none { continue }
    remaining = slots_after(term, slots, at, option)
    rest = @fill(term, remaining) else continue
    prove every other in rest {
      compatible(term, option, other) and compatible(term, other, option)
    } by {
      rules.compatible_both_ways(term, option, other)
    }

    timetable = if rest.has(option) { rest } else { rest + [option] }

    // The option fills its own slot, and each other slot is one of those that remained.
    prove every i in 0..slots.size { is_filled(timetable, slots[i]) } by {
      prove if i < at { is_filled(timetable, remaining[i]) }
      prove if i > at { is_filled(timetable, remaining[i - 1]) }
    }

    return timetable
  }

  @failures.increment(slots[at].id)
  @dead_ends.add(slots)
  none
}

// Returns a complete timetable that honors the choices, or none if there isn't one.
pub fn Search.find(edit self, term: Term, choices: [Choice]) -> List<SectionId>? {
  proved require @is_true_of(term)
  claim @is_true_of(term)
  claim (result is not none) == is_possible(term, choices)
  claim if result is some(timetable) {
    is_timetable(term, timetable, choices) and every section in timetable {
      any choice in choices { is_called_for(term, section, choice) }
    }
  }

  @fill(term, around_busy_times(term, slots_for(term, choices), choices))
}
