// Which sections can be in one timetable. The spec functions say what's allowed, and the code is
// proved to agree with them.
import ./term { Meeting, Section, SectionId, Term, Week, minutes_per_day }

spec fn can_walk(term: Term, from: Meeting, to: Meeting, days_later: Int) -> Bool {
  term.walks.get((from.building, to.building)) is some(walk)
    and from.end + walk <= days_later * minutes_per_day + to.start
}

// At least once, `to` is held on the day after `from`. A week runs from Monday to Sunday.
spec fn is_on_the_eve_of(from: Meeting, to: Meeting) -> Bool {
  any week in from.weeks {
    any other in to.weeks { other * 7 + Int(to.day) == week * 7 + Int(from.day) + 1 }
  }
}

// Classes are only in each other's way on the same day of the same week, or across one midnight.
pub spec fn can_attend_both(term: Term, a: Meeting, b: Meeting) -> Bool {
  if a.day == b.day {
    (every week in a.weeks { not b.weeks.has(week) })
      or can_walk(term, a, b, 0)
      or can_walk(term, b, a, 0)
  } else {
    (not is_on_the_eve_of(a, b) or can_walk(term, a, b, 1))
      and (not is_on_the_eve_of(b, a) or can_walk(term, b, a, 1))
  }
}

// Two sections of a course have to be a lecture and a lab that's allowed with it.
spec fn is_allowed_pairing(lecture: Section, lecture_id: SectionId, lab: Section) -> Bool {
  lecture.kind == :lecture
    and lab.kind == :lab
    and (lab.tied_to.size == 0 or lab.tied_to.has(lecture_id))
}

// A section is compatible with itself unless its own classes are in each other's way.
pub spec fn compatible(term: Term, a: SectionId, b: SectionId) -> Bool {
  opaque
  first = term.sections.get(Int(a)) else return false
  second = term.sections.get(Int(b)) else return false
  (a == b
      or first.course != second.course
      or is_allowed_pairing(first, a, second)
      or is_allowed_pairing(second, b, first))
    and every i, one in first.meetings {
      every j, other in second.meetings { (a == b and i == j) or can_attend_both(term, one, other) }
    }
}

pub proof fn compatible_both_ways(term: Term, a: SectionId, b: SectionId) {
  claim compatible(term, a, b) == compatible(term, b, a)
}

// Why two sections can't be in one timetable.
pub type Conflict =
  // They're two lectures, or two labs, of one course.
  | alternatives
  // The lab is tied to other lecture groups.
  | wrong_lecture
  // These classes, by their positions in the two sections, overlap or are too far apart.
  | classes(Size, Size)

pub fn walking_time(term: Term, from: Meeting, to: Meeting) -> Int {
  term.walks.get((from.building, to.building)) else panic("every walk is loaded with the term")
}

// Whether `to` is held on the day after the class of `from` in this week.
pub fn is_followed_by(from: Meeting, week: Week, to: Meeting) -> Bool {
  to.weeks.any(other => other * 7 + Int(to.day) == week * 7 + Int(from.day) + 1)
}

pub fn is_late_overnight(term: Term, from: Meeting, to: Meeting) -> Bool {
  claim result == (is_on_the_eve_of(from, to) and not can_walk(term, from, to, 1))

  Int(to.day) == (Int(from.day) + 1) % 7
    and from.end + walking_time(term, from, to) > minutes_per_day + to.start
    and from.weeks.any(week => is_followed_by(from, week, to))
}

fn are_in_the_way(term: Term, a: Meeting, b: Meeting) -> Bool {
  claim result == not can_attend_both(term, a, b)

  if a.day != b.day {
    return is_late_overnight(term, a, b) or is_late_overnight(term, b, a)
  }

  has_time = if a.start < b.start {
    a.end + walking_time(term, a, b) <= b.start
  } else {
    b.end + walking_time(term, b, a) <= a.start
  }

  not has_time and a.weeks.any(week => b.weeks.has(week))
}

pub fn conflict(term: Term, a: SectionId, b: SectionId) -> Conflict? {
  claim (result is none) == compatible(term, a, b)

  first = term.sections[a]
  second = term.sections[b]
  if a != b and first.course == second.course {
    if first.kind == second.kind { return :alternatives }
    lecture = if first.kind is :lecture { a } else { b }
    lab = if first.kind is :lab { first } else { second }
    if not lab.tied_to.is_empty() and not lab.tied_to.has(lecture) { return :wrong_lecture }
  }

  for i, one in first.meetings {
    for j, other in second.meetings {
      if (a != b or i != j) and are_in_the_way(term, one, other) { return :classes(i, j) }
    }
  }

  none
}

// The lemmas below say what must never happen to a student, without the rules' own terms.

spec fn is_in_class(meeting: Meeting, week: Int, minute: Int) -> Bool {
  (any taught in meeting.weeks { taught == week }) and meeting.start <= minute < meeting.end
}

pub proof fn never_in_two_classes_at_once(
  term: Term,
  a: Meeting,
  b: Meeting,
  week: Int,
  minute: Int,
) {
  require can_attend_both(term, a, b), a.day == b.day
  claim not (is_in_class(a, week, minute) and is_in_class(b, week, minute))
}

// Counts the minutes from the start of week 0, so that classes on any two days can be compared.
spec fn minute_of_term(meeting: Meeting, week: Int, minute: Int) -> Int {
  (week * 7 + Int(meeting.day)) * 24 * 60 + minute
}

pub proof fn never_late(term: Term, a: Meeting, a_week: Int, b: Meeting, b_week: Int) {
  require can_attend_both(term, a, b)
  require is_in_class(a, a_week, a.start), is_in_class(b, b_week, b.start)
  require minute_of_term(a, a_week, a.start) <= minute_of_term(b, b_week, b.start)

  // No walk takes more than a day, so that's what an unknown one is given.
  claim minute_of_term(b, b_week, b.start) - minute_of_term(a, a_week, a.end)
    >= (term.walks.get((a.building, b.building)) else (24 * 60))
}

pub proof fn never_with_the_wrong_lecture(term: Term, lab: SectionId, other: SectionId) {
  require compatible(term, lab, other), lab != other
  claim if term.sections[lab].kind == :lab
      and term.sections[other].course == term.sections[lab].course {
    term.sections[lab].tied_to.size == 0 or term.sections[lab].tied_to.has(other)
  }
}
