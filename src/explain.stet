// Says in words why a section is shut out, or why there's no timetable at all.
import ./blame { Blocker }
import ./busy { BusyTime }
import ./plan { Plan, sections_of }
import ./rules { Conflict, time_and_building }
import ./search { Choice }
import ./term { Day, Meeting, Room, SectionId, Term, Week, join_weeks }
import ./wording { clock, hours, section_name }

// A `cause` names some choices, and the `evidence` after it shows the classes that are at fault.
pub type Line = cause(Text) | evidence(Text) | remedy(Text)

// The explanation on the screen, and what it's about. It's kept because it takes several searches.
pub type Latest {
  choices: List<Choice> = [],
  section: SectionId? = none,
  pub readonly lines: List<Line> = [],
  // Whether the section is only shut out by a pin that can be moved to it.
  pub readonly can_move_pin: Bool = false,
}

pub fn Latest.new() -> Latest { Latest {} }

// Explains the section, or with none the whole plan. There are no lines if nothing is wrong.
pub fn Latest.update(edit self, plan: Plan, section: SectionId?) {
  claim if old @choices == plan.choices and old @section == section {
    rules.conflict never called and rules.busy_conflict never called
  }

  if @choices == plan.choices and @section == section { return }
  (@choices, @section) = (copy plan.choices, section)
  (@lines, @can_move_pin) = match section {
    some(id) if not plan.offered.has(id) => {
      blockers = plan.blockers_of(id)
      (why_shut_out(plan, id, blockers), plan.can_move_pin(id, blockers))
    }
    none if plan.has_no_timetable() => (why_no_timetable(plan), false)
    else => ([], false)
  }
}

pub fn why_shut_out(plan: Plan, section: SectionId, blockers: [Blocker]) -> List<Line> {
  term = plan.term
  if rules.conflict(term, section, section) is not none {
    return [Line.cause("Nobody can get to all of this section's classes.")]
      + evidence(term, [:pin(section)])
  }

  course = term.sections[section].course
  if blockers.any(blocker => blocker.choice == :course(course)) {
    return [Line.cause("No timetable for {term.courses[course].code} has it, whatever is chosen.")]
      + evidence(term, [:pin(section), :course(course)])
  }

  blockers.flat_map(blocker => {
    cause = [blocker.choice] + blocker.along_with
    [Line.cause("Shut out by {choice_names(plan, cause)}.")]
      + evidence(term, [Choice.pin(section)] + cause)
  }) + [Line.remedy("To get it back, {undoing(plan, blockers)}.")]
}

pub fn why_no_timetable(plan: Plan) -> List<Line> {
  blockers = plan.blockers()
  blockers.flat_map(blocker => {
    cause = [blocker.choice] + blocker.along_with
    [Line.cause("No timetable allows {choice_names(plan, cause)}.")] + evidence(plan.term, cause)
  }) + [Line.remedy("To get a timetable, {undoing(plan, blockers)}.")]
}

// Joins phrases as "a, b and c".
fn listed(phrases: [Text]) -> Text {
  last = phrases.last() else panic("there's always something to list")
  if phrases.size == 1 { last } else { "{phrases[..phrases.size - 1].join(", ")} and {last}" }
}

// Such as "Job (Tue 13:00-17:00)". If that could be another of the student's, it's given in full.
fn busy_name(plan: Plan, time: BusyTime) -> Text {
  when = wording.days_and_hours(time)
  alike = plan.busy_times()
    .count(other => other.name == time.name and wording.days_and_hours(other) == when)
  "{time.name} ({if alike > 1 { wording.busy_schedule(plan.term, time) } else { when }})"
}

fn choice_names(plan: Plan, choices: [Choice]) -> Text {
  term = plan.term
  pins =
    choices.filter_map(choice => if choice is :pin(id) { section_name(term, id) } else { none })
  codes = choices.filter_map(choice => if choice is :course(id) {
    copy term.courses[id].code
  } else {
    none
  })

  times =
    choices.filter_map(choice => if choice is :busy(time) { busy_name(plan, time) } else { none })
  var phrases = List<Text>()
  if not pins.is_empty() { phrases.push("pinning {listed(pins)}") }
  if not codes.is_empty() { phrases.push("taking {listed(codes)}") }
  if not times.is_empty() { phrases.push("keeping {listed(times)} free") }
  if phrases.size == 1 { phrases[0] } else { "{phrases[0]} while {listed(phrases[1..])}" }
}

fn undoing(plan: Plan, blockers: [Blocker]) -> Text {
  term = plan.term
  listed(blockers.map(blocker => match blocker.choice {
    :course(course) => "drop {term.courses[course].code}"
    :pin(section) => "unpin {section_name(term, section)}"
    :busy(time) => "remove {busy_name(plan, time)}"
  }))
}

// Shows why choices that leave no timetable can't be honored together.
fn evidence(term: Term, choices: [Choice]) -> List<Line> {
  groups = choices.flat_map(choice => {
    sections_of(term, choice).group_by(id => term.sections[id].kind).values()
  })

  // The student has to be in these, since they're pinned or have no alternative.
  fixed = groups.filter(group => group.size == 1).map(group => group[0])
  for at, section in fixed {
    if first_conflict(term, section, fixed[at..]) is some(line) { return [line] }
    if first_busy_conflict(term, section, choices) is some(line) { return [line] }
  }

  var partial = List<Line>()
  for group in groups {
    if group.any(section => fixed.has(section)) { continue }
    lines = group.filter_map(section => {
      first_conflict(term, section, [section])
        else first_conflict(term, section, fixed)
        else first_busy_conflict(term, section, choices)
    })

    if lines.size == group.size {
      first = term.sections[group[0]]
      return [Line.evidence("That leaves no {term.courses[first.course].code} {first.kind.name}:")]
        + lines
    }

    partial.append(lines)
  }

  partial + [Line.evidence("Each way to choose the remaining sections has a conflict among them.")]
}

fn first_conflict(term: Term, section: SectionId, others: [SectionId]) -> Line? {
  for other in others {
    if rules.conflict(term, section, other) is some(found) {
      return :evidence(describe(term, section, other, found))
    }
  }

  none
}

fn first_busy_conflict(term: Term, section: SectionId, choices: [Choice]) -> Line? {
  for choice in choices {
    :busy(time) = choice else continue
    (at, day) = rules.busy_conflict(term, section, time) else continue
    class = class_of(term, section, at)
    return :evidence(describe_pair(term, class, as_class(time, day, class)))
  }

  none
}

// One with no building can only overlap `other`, and the words for that name no building.
fn as_class(time: BusyTime, day: Day, other: Class) -> Class {
  building = time.building else other.meeting.building
  (start, end, weeks) = (time.start, time.end, time.weeks)
  meeting = Meeting { day, start, end, weeks, building, room: Room("") }
  Class { name: time.name, section: none, meeting, that_day: [meeting] }
}

fn describe(term: Term, a: SectionId, b: SectionId, conflict: Conflict) -> Text {
  match conflict {
    :alternatives => "A student takes only one {term.sections[a].kind.name} of a course."
    :wrong_lecture => {
      (lab, lecture) = if term.sections[a].kind is :lab { (a, b) } else { (b, a) }
      allowed = wording.tied_lectures(term, lab)
      "{section_name(term, lab)} is tied to {allowed}, not {term.sections[lecture].name}."
    }
    :classes(i, j) => describe_pair(term, class_of(term, a, i), class_of(term, b, j))
  }
}

// One side of a conflict. What's said of `meeting` may be true of others that its section has on
// `that_day`, as when the room changes by the week.
type Class { name: Text, section: SectionId?, meeting: Meeting, that_day: List<Meeting> }

fn class_of(term: Term, section: SectionId, at: Size) -> Class {
  meetings = term.sections[section].meetings
  that_day = meetings.filter(other => other.day == meetings[at].day)
  Class { name: section_name(term, section), section, meeting: meetings[at], that_day }
}

fn describe_pair(term: Term, one: Class, other: Class) -> Text {
  if rules.is_late_overnight(term, one.meeting, other.meeting) {
    describe_night(term, one, other)
  } else if rules.is_late_overnight(term, other.meeting, one.meeting) {
    describe_night(term, other, one)
  } else if one.meeting.start <= other.meeting.start {
    describe_classes(term, one, other)
  } else {
    describe_classes(term, other, one)
  }
}

fn describe_classes(term: Term, earlier: Class, later: Class) -> Text {
  (from, to) = (earlier.meeting, later.meeting)
  if to.start < from.end {
    return "{earlier.name} ({hours(from.start, from.end)}) clashes with {later.name} "
      + "({hours(to.start, to.end)}) on {from.day.label} in {weeks_of_clash(earlier, later)}."
  }

  "{earlier.name} ends at {clock(from.end)} and {later.name} starts at {clock(to.start)} "
    + "on {from.day.label} in {weeks_of_walk(earlier, later)}, but {describe_walk(term, from, to)}."
}

fn describe_night(term: Term, earlier: Class, later: Class) -> Text {
  (from, to) = (earlier.meeting, later.meeting)
  weeks = weeks_of_walk(earlier, later)
  "{earlier.name} ends at {clock(from.end)} on {from.day.label} in {weeks} and {later.name} "
    + "starts at {clock(to.start)} the next day, but {describe_walk(term, from, to)}."
}

// Names the weeks of `earlier` in which something is true of one of its meetings and one of
// `later`.
fn weeks_when(earlier: Class, later: Class, is_true: fn(Meeting, Week, Meeting) -> Bool) -> Text {
  weeks = earlier.that_day.map(from => {
    from.weeks.filter(week => later.that_day.any(to => is_true(from, week, to)))
  })

  wording.weeks(join_weeks(weeks))
}

// A clash is named by its hours alone. But a section's rows at one time and building are one class.
fn weeks_of_clash(earlier: Class, later: Class) -> Text {
  weeks_when(earlier, later, (from, week, to) => {
    (from.start, from.end) == (earlier.meeting.start, earlier.meeting.end)
      and (to.start, to.end) == (later.meeting.start, later.meeting.end)
      and (earlier.section != later.section or time_and_building(from) != time_and_building(to))
      and to.weeks.has(week)
  })
}

// A walk is named by when and where the student leaves, and when and where they have to arrive.
fn weeks_of_walk(earlier: Class, later: Class) -> Text {
  weeks_when(earlier, later, (from, week, to) => {
    (from.end, from.building) == (earlier.meeting.end, earlier.meeting.building)
      and (to.start, to.building) == (later.meeting.start, later.meeting.building)
      and not from.shares_room_with(to)
      and if from.day == to.day { to.weeks.has(week) } else { rules.is_followed_by(from, week, to) }
  })
}

fn describe_walk(term: Term, from: Meeting, to: Meeting) -> Text {
  walk = rules.walking_time(term, from, to).with_noun("minute", "minutes")
  "the walk from {term.buildings[from.building]} to {term.buildings[to.building]} takes {walk}"
}
