// Says in words why a section is shut out, or why there's no timetable at all.
import ./blame { Blocker }
import ./busy { BusyTime }
import ./collision { Collision, Commitment, Walk }
import ./evidence { Fact }
import ./plan { Plan }
import ./rules
import ./search { Choice }
import ./term { SectionId, Term }
import ./wording { clock, hours, section_name }

// A `cause` names some choices, and the `evidence` after it shows the classes that are at fault.
pub type Line = cause(Text) | evidence(Text) | remedy(Text)

pub fn why_shut_out(plan: Plan, section: SectionId, blockers: [Blocker]) -> List<Line> {
  term = plan.term
  if rules.conflict(term, section, section) is not none {
    return [Line.cause("Nobody can get to all of this section's classes.")]
      + evidence_against(term, [:pin(section)])
  }

  course = term.sections[section].course
  if blockers.any(blocker => blocker.choice == :course(course)) {
    return [Line.cause("No timetable for {term.courses[course].code} has it, whatever is chosen.")]
      + evidence_against(term, [:pin(section), :course(course)])
  }

  causes(plan, [:pin(section)], blockers, opening: "Shut out by")
    + [Line.remedy("To get it back, {undoing(plan, blockers)}.")]
}

pub fn why_no_timetable(plan: Plan) -> List<Line> {
  blockers = plan.blockers()
  causes(plan, [], blockers, opening: "No timetable allows")
    + [Line.remedy("To get a timetable, {undoing(plan, blockers)}.")]
}

// Gives each blocker's cause, and the evidence that it leaves no timetable with what's `wanted`.
fn causes(plan: Plan, wanted: [Choice], blockers: [Blocker], opening: Str) -> List<Line> {
  blockers.flat_map(blocker => {
    cause = [blocker.choice] + blocker.along_with
    [Line.cause("{opening} {choice_names(plan, cause)}.")]
      + evidence_against(plan.term, wanted + cause)
  })
}

// Joins phrases as "a, b and c".
fn listed(phrases: [Text]) -> Text {
  last = phrases.last() else panic("there's always something to list")
  if phrases.size == 1 { last } else { "{phrases[..phrases.size - 1].join(", ")} and {last}" }
}

// Such as "Job (Tue 13:00-17:00)". If that could be another of the student's, it's given in full.
fn busy_name(plan: Plan, time: BusyTime) -> Text {
  when = wording.days_and_hours(time)
  alike = plan.busy_times()
    .count(other => other.name == time.name and wording.days_and_hours(other) == when)
  "{time.name} ({if alike > 1 { wording.busy_schedule(plan.term, time) } else { when }})"
}

fn choice_names(plan: Plan, choices: [Choice]) -> Text {
  term = plan.term
  pins =
    choices.filter_map(choice => if choice is :pin(id) { section_name(term, id) } else { none })
  codes = choices.filter_map(choice => if choice is :course(id) {
    copy term.courses[id].code
  } else {
    none
  })

  times =
    choices.filter_map(choice => if choice is :busy(time) { busy_name(plan, time) } else { none })
  var phrases = List<Text>()
  if not pins.is_empty() { phrases.push("pinning {listed(pins)}") }
  if not codes.is_empty() { phrases.push("taking {listed(codes)}") }
  if not times.is_empty() { phrases.push("keeping {listed(times)} free") }
  if phrases.size == 1 { phrases[0] } else { "{phrases[0]} while {listed(phrases[1..])}" }
}

fn undoing(plan: Plan, blockers: [Blocker]) -> Text {
  term = plan.term
  listed(blockers.map(blocker => match blocker.choice {
    :course(course) => "drop {term.courses[course].code}"
    :pin(section) => "unpin {section_name(term, section)}"
    :busy(time) => "remove {busy_name(plan, time)}"
  }))
}

fn evidence_against(term: Term, choices: [Choice]) -> List<Line> {
  evidence.against(term, choices).map(fact => Line.evidence(describe(term, fact)))
}

fn describe(term: Term, fact: Fact) -> Text {
  match fact {
    :only_one(kind) => "A student takes only one {kind.name} of a course."
    :wrong_lecture(lab, lecture) => {
      allowed = wording.tied_lectures(term, lab)
      "{section_name(term, lab)} is tied to {allowed}, not {term.sections[lecture].name}."
    }
    :collision(found) => describe_collision(term, found)
    :none_left((course, kind)) => "That leaves no {term.courses[course].code} {kind.name}:"
    :conflict_among_the_rest =>
      "Each way to choose the remaining sections has a conflict among them."
  }
}

fn describe_collision(term: Term, found: Collision) -> Text {
  (earlier, later) = (found.earlier, found.later)
  (first, second) = (commitment_name(term, earlier), commitment_name(term, later))
  when = "on {earlier.day.label} in {wording.weeks(found.weeks)}"
  walk = found.walk
    else return "{first} ({hours(earlier.start, earlier.end)}) clashes with "
      + "{second} ({hours(later.start, later.end)}) {when}."

  ends = "{first} ends at {clock(earlier.end)}"
  starts = "{second} starts at {clock(later.start)}"
  if earlier.day == later.day {
    "{ends} and {starts} {when}, but {describe_walk(term, walk)}."
  } else {
    "{ends} {when} and {starts} the next day, but {describe_walk(term, walk)}."
  }
}

fn commitment_name(term: Term, commitment: Commitment) -> Text {
  match commitment.source {
    :class(section, _) => section_name(term, section)
    :busy_time(time) => time.name
  }
}

fn describe_walk(term: Term, walk: Walk) -> Text {
  minutes = Int(walk.minutes).with_noun("minute", "minutes")
  "the walk from {term.buildings[walk.from]} to {term.buildings[walk.to]} takes {minutes}"
}
