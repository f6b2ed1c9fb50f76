// The state of the interface, and what the adviser can do to it. This module draws nothing.
import unicode
import ./assessment { Action, Assessment }
import ./busy { BusyTime }
import ./plan { Plan, max_busy_times, sections_of }
import ./sheet
import ./term { CourseId, SectionId, Term, is_well_filed }
import ./wording

// A search of the term's courses, for one to add.
pub data Catalog { query: Text = "", row: Size = 0 }

// The line that a busy time is typed on, and why it was last refused.
pub data BusyLine {
  text: Text = "",
  mistake: Text = "",
  // The busy time that the line was reopened from.
  changing: BusyTime? = none,
}

pub data App {
  plan: Plan,
  // The plan as it was before each change, for undoing them.
  history: List<Frozen<Plan>> = [],
  // The selected row of the list, which has the courses and then the busy times.
  row: Size = 0,
  // The selected section of the selected course, if that course is open.
  section: SectionId? = none,
  assessment: Assessment,
  catalog: Catalog? = none,
  busy_line: BusyLine? = none,
  // A page that the adviser has asked to print, until main takes it.
  page: Text? = none,
  // What the last key did, or why it did nothing. The view clears it before each key.
  notice: Text = "",
}

pub fn App.new(take loaded: Term) -> App {
  proved require is_well_filed(loaded)

  App { plan: Plan.new(Frozen.of(loaded)), assessment: Assessment.new() }
}

// Every change to the plan but an undo goes through here. It's one step for `undo`, unless it
// leaves the choices as they were.
fn App.change<T: Owned>(edit self, make: fn(edit Plan) -> T) -> T {
  earlier = Frozen.of(@plan)
  outcome = make(edit @plan)
  if @plan.choices != earlier.choices { @history.push(earlier) }
  outcome
}

pub fn App.selected_course(self) -> CourseId? { @plan.courses().get(@row) }

pub fn App.selected_busy_time(self) -> BusyTime? {
  @plan.busy_times().get(@row - @plan.courses().size)
}

// This never refuses, or the name that's typed next would act as keys.
pub fn App.open_catalog(edit self) { @catalog = Catalog {} }

// Returns the courses whose code or title has every word of the query. One whose code is the whole
// query comes first, so that typing a code and Enter always adds that course.
pub fn App.courses_matching(self, query: Str) -> List<CourseId> {
  wanted = unicode.name_key(unicode.words(query).join(" "))
  var matches = List<CourseId>()
  for id: CourseId, course in @plan.term.courses {
    code = unicode.name_key(course.code)
    text = "{code} {unicode.name_key(course.title)}"
    if code == wanted {
      matches.insert(0, id)
    } else if wanted.words().all(word => text.contains(word)) {
      matches.push(id)
    }
  }

  matches
}

// Goes to the course in the list. If there's no room for it, nothing changes.
pub fn App.add_course(edit self, course: CourseId) {
  if not @change((edit plan) => plan.pick(course)) { return }
  @row = @plan.courses().find(course) else panic("it has been picked")
  @section = none
  @catalog = none
}

pub fn App.drop_course(edit self) {
  course = @selected_course() else return
  @change((edit plan) => plan.withdraw(:course(course)))
  @notice = "Dropped {@plan.term.courses[course].code}."
}

// Like the search, this never refuses.
pub fn App.open_busy_line(edit self) { @busy_line = BusyLine {} }

pub fn App.reopen_busy_line(edit self, time: BusyTime) {
  @busy_line = BusyLine { text: time.line, changing: time }
}

// Goes to the busy time in the list. If it's refused, the line stays open and nothing else changes.
pub fn App.enter_busy_line(edit self) {
  line = @busy_line else return
  time = busy.read(@plan.term, line.text) catch e {
    @busy_line = BusyLine { ..line, mistake: e.message }
    return
  }

  if line.changing is some(before) {
    if time.line != before.line { @change((edit plan) => plan.change_busy_time(before, time)) }
  } else if @change((edit plan) => plan.add_busy_time(time)) {
    @row = @plan.courses().size + @plan.busy_times().size - 1
  } else {
    mistake = "A student can have up to {max_busy_times} busy times, so remove one first."
    @busy_line = BusyLine { ..line, mistake }
    return
  }

  @section = none
  @busy_line = none
}

pub fn App.remove_busy_time(edit self, time: BusyTime) {
  @change((edit plan) => plan.withdraw(:busy(time)))
  @notice = "Removed {time.name}."
}

// Opens the course in this row, if there's one, at its first section.
pub fn App.open_course(edit self, row: Int) {
  course = @plan.courses().get(row) else return
  @row = row
  @section = @listed_sections(course)[0]
}

// Sections that are shut out leave the list of those on offer, and go below it.
pub fn App.listed_sections(self, course: CourseId) -> List<SectionId> {
  sections_of(@plan.term, :course(course)).sorted_by(section => not @plan.offered.has(section))
}

// Says what Enter would do on this section.
pub fn App.action_on(edit self, section: SectionId) -> Action {
  @assessment.update(@plan, section)
  @assessment.action else panic("a section has been assessed")
}

pub fn App.enter_on(edit self, section: SectionId) {
  match @action_on(section) {
    :pin => @pin(section)
    :unpin => @unpin(section)
    :move_pin => @move_pin(section)
    :refuse => @notice = "{@section_name(section)} is shut out, so it can't be pinned."
  }
}

fn App.section_name(self, section: SectionId) -> Text { wording.section_name(@plan.term, section) }

fn App.pin(edit self, section: SectionId) {
  before = @plan.offered.size
  if not @change((edit plan) => plan.pin(section)) { panic("the section is on offer") }
  lost = (before - @plan.offered.size).with_noun("section", "sections")
  @notice = "Pinned {@section_name(section)}, which shuts out {lost}."
}

fn App.unpin(edit self, section: SectionId) {
  before = @plan.offered.size
  @change((edit plan) => plan.withdraw(:pin(section)))
  gained = (@plan.offered.size - before).with_noun("section", "sections")
  @notice = "Unpinned {@section_name(section)}, which brings back {gained}."
}

fn App.move_pin(edit self, to: SectionId) {
  // It's one step for `undo`.
  claim identical(@history, old @history + [Frozen.of(old @plan)])

  from = @change((edit plan) => plan.move_pin(to))
    else panic("a move is only offered where it can be made")
  @notice = "Moved the pin from {@section_name(from)} to {@plan.term.sections[to].name}."
}

pub fn App.ask_to_print(edit self) {
  @page = sheet.for_plan(@plan)
  if @page is none {
    @notice = "There has to be exactly one timetable left before it's printed."
  }
}

pub fn App.start_again(edit self) {
  @change((edit plan) => plan = Plan.new(plan.term))
  @section = none
  @notice = "Ready for the next student."
}

pub fn App.undo(edit self) {
  claim if not (old @history).is_empty() { identical(old @history, @history + [Frozen.of(@plan)]) }

  earlier = @history.pop() else {
    @notice = "There's nothing to undo."
    return
  }

  @plan = earlier.into_owned()
  if @section is some(open) and @selected_course() != @plan.term.sections[open].course {
    @section = none
  }

  @notice = "Undid the last change."
}
