// Which sections can be in one timetable, and which a busy time rules out. The spec functions say
// what's allowed, and the code is proved to agree with them.
import ./busy { BusyTime }
import ./term { BuildingId, Day, Meeting, Minute, Section, SectionId, Term, Week, minutes_per_day }

// A row with no room is never in the same room as another.
spec fn are_in_one_room(a: Meeting, b: Meeting) -> Bool {
  a.building == b.building and a.room.key == b.room.key and a.room.key != ""
}

spec fn can_walk(term: Term, from: Meeting, to: Meeting, days_later: Int) -> Bool {
  gap = days_later * minutes_per_day + to.start - from.end
  if are_in_one_room(from, to) { return gap >= 0 }
  term.walks.get((from.building, to.building)) is some(walk) and gap >= walk
}

// At least once, `to` is held on the day after `from`. A week runs from Monday to Sunday.
spec fn is_on_the_eve_of(from: Meeting, to: Meeting) -> Bool {
  any week in from.weeks {
    any other in to.weeks { other * 7 + Int(to.day) == week * 7 + Int(from.day) + 1 }
  }
}

// Classes are only in each other's way on the same day of the same week, or across one midnight.
pub spec fn can_attend_both(term: Term, a: Meeting, b: Meeting) -> Bool {
  if a.day == b.day {
    (every week in a.weeks { not b.weeks.has(week) })
      or can_walk(term, a, b, 0)
      or can_walk(term, b, a, 0)
  } else {
    (not is_on_the_eve_of(a, b) or can_walk(term, a, b, 1))
      and (not is_on_the_eve_of(b, a) or can_walk(term, b, a, 1))
  }
}

// Two sections of a course have to be a lecture and a lab that's allowed with it.
spec fn is_allowed_pairing(lecture: Section, lecture_id: SectionId, lab: Section) -> Bool {
  lecture.kind == :lecture
    and lab.kind == :lab
    and (lab.tied_to.size == 0 or lab.tied_to.has(lecture_id))
}

// Rows of one section with the same time and building are one class, whatever their rooms and
// weeks.
spec fn are_one_class(a: Meeting, b: Meeting) -> Bool {
  a.day == b.day and a.start == b.start and a.end == b.end and a.building == b.building
}

// A section is compatible with itself unless its own classes are in each other's way.
pub spec fn compatible(term: Term, a: SectionId, b: SectionId) -> Bool {
  opaque
  first = term.sections.get(Int(a)) else return false
  second = term.sections.get(Int(b)) else return false
  (a == b
      or first.course != second.course
      or is_allowed_pairing(first, a, second)
      or is_allowed_pairing(second, b, first))
    and every one in first.meetings {
      every other in second.meetings {
        (a == b and are_one_class(one, other)) or can_attend_both(term, one, other)
      }
    }
}

pub proof fn compatible_both_ways(term: Term, a: SectionId, b: SectionId) {
  claim compatible(term, a, b) == compatible(term, b, a)
}

// Why two sections can't be in one timetable.
pub type Conflict =
  // They're two lectures, or two labs, of one course.
  | alternatives
  // The lab is tied to other lecture groups.
  | wrong_lecture
  // These classes, by their positions in the two sections, overlap or are too far apart.
  | classes(Size, Size)

fn walking_time(term: Term, from: Meeting, to: Meeting) -> Int {
  if from.shares_room_with(to) { return 0 }
  term.walks.get((from.building, to.building)) else panic("every walk is loaded with the term")
}

// Whether `to` is held on the day after the class of `from` in this week.
fn is_followed_by(from: Meeting, week: Week, to: Meeting) -> Bool {
  to.weeks.any(other => other * 7 + Int(to.day) == week * 7 + Int(from.day) + 1)
}

// Searches ask this of most pairs of classes, and are about 10% slower if it isn't inlined.
inline fn is_late_overnight(term: Term, from: Meeting, to: Meeting) -> Bool {
  claim result == (is_on_the_eve_of(from, to) and not can_walk(term, from, to, 1))

  Int(to.day) == (Int(from.day) + 1) % 7
    and from.end + walking_time(term, from, to) > minutes_per_day + to.start
    and from.weeks.any(week => is_followed_by(from, week, to))
}

fn are_in_the_way(term: Term, a: Meeting, b: Meeting) -> Bool {
  claim result == not can_attend_both(term, a, b)

  if a.day != b.day {
    return is_late_overnight(term, a, b) or is_late_overnight(term, b, a)
  }

  has_time = if a.start < b.start {
    a.end + walking_time(term, a, b) <= b.start
  } else {
    b.end + walking_time(term, b, a) <= a.start
  }

  not has_time and a.weeks.any(week => b.weeks.has(week))
}

pub fn time_and_building(meeting: Meeting) -> (Day, Minute, Minute, BuildingId) {
  (meeting.day, meeting.start, meeting.end, meeting.building)
}

pub fn conflict(term: Term, a: SectionId, b: SectionId) -> Conflict? {
  claim (result is none) == compatible(term, a, b)

  first = term.sections[a]
  second = term.sections[b]
  if a != b and first.course == second.course {
    if first.kind == second.kind { return :alternatives }
    lecture = if first.kind is :lecture { a } else { b }
    lab = if first.kind is :lab { first } else { second }
    if not lab.tied_to.is_empty() and not lab.tied_to.has(lecture) { return :wrong_lecture }
  }

  for i, one in first.meetings {
    for j, other in second.meetings {
      if a == b and time_and_building(one) == time_and_building(other) { continue }
      if are_in_the_way(term, one, other) { return :classes(i, j) }
    }
  }

  none
}

// On a date that's `days_later` than the class's, one of them ends in time for the other.
spec fn is_clear_of(term: Term, class: Meeting, busy: BusyTime, days_later: Int) -> Bool {
  (start, end) =
    (days_later * minutes_per_day + busy.start, days_later * minutes_per_day + busy.end)
  building = busy.building else return class.end <= start or end <= class.start
  (term.walks.get((class.building, building)) is some(there) and class.end + there <= start)
    or (term.walks.get((building, class.building)) is some(back) and end + back <= class.start)
}

// At least once, the busy time is on `day`, and that's `days_later` than the class.
spec fn falls_after(class: Meeting, busy: BusyTime, day: Day, days_later: Int) -> Bool {
  any week in class.weeks {
    any other in busy.weeks {
      other * 7 + Int(day) == week * 7 + Int(class.day) + days_later
    }
  }
}

// No walk takes more than a day, so a class can only be in the way within a day of its own.
spec fn keeps_free_on(term: Term, class: Meeting, busy: BusyTime, day: Day) -> Bool {
  every days_later in -1..=1 {
    not falls_after(class, busy, day, days_later) or is_clear_of(term, class, busy, days_later)
  }
}

pub spec fn keeps_free(term: Term, id: SectionId, busy: BusyTime) -> Bool {
  opaque
  term.sections.get(Int(id)) is some(section) and every class in section.meetings {
    every day in busy.days { keeps_free_on(term, class, busy, day) }
  }
}

fn intrudes_on(term: Term, class: Meeting, busy: BusyTime, day: Day) -> Bool {
  claim result == not keeps_free_on(term, class, busy, day)

  days_later = (Int(day) - Int(class.day) + 8) % 7 - 1
  if days_later > 1 { return false }
  (there, back) = match busy.building {
    some(building) =>
      (term.walks[(class.building, building)], term.walks[(building, class.building)])
    none => (0, 0)
  }

  midnight = days_later * minutes_per_day
  class.end + there > midnight + busy.start
    and midnight + busy.end + back > class.start
    and class.weeks.any(week => {
      busy.weeks.any(other => other * 7 + Int(day) == week * 7 + Int(class.day) + days_later)
    })
}

// Returns a class that overlaps the busy time or is too far from it, by its position in the
// section, and the day of the busy time that it's in the way of.
pub fn busy_conflict(term: Term, id: SectionId, busy: BusyTime) -> (Size, Day)? {
  claim (result is none) == keeps_free(term, id, busy)

  for at, class in term.sections[id].meetings {
    for day in busy.days {
      if intrudes_on(term, class, busy, day) { return (at, day) }
    }
  }

  none
}

// The lemmas below say what must never happen to a student, without the rules' own terms.

// Counts the minutes from the start of week 0, so that classes on any two days can be compared.
spec fn minute_of_term(meeting: Meeting, week: Int, minute: Int) -> Int {
  (week * 7 + Int(meeting.day)) * 24 * 60 + minute
}

// One of a section's rows, in one week. The student may be in the room of any of them.
spec data Visit { section: SectionId, row: Meeting, week: Int }

spec fn Visit.start(self) -> Int { minute_of_term(@row, @week, @row.start) }

spec fn Visit.end(self) -> Int { minute_of_term(@row, @week, @row.end) }

spec fn Visit.is_taught(self, term: Term) -> Bool {
  term.sections.get(Int(@section)) is some(section)
    and section.meetings.has(@row)
    and any taught in @row.weeks { taught == @week }
}

spec fn Visit.is_same_class(self, other: Visit) -> Bool {
  @section == other.section
    and @start() == other.start()
    and @end() == other.end()
    and @row.building == other.row.building
}

// Both rows name a room, and it's the same one of the same building.
spec fn Visit.stays_for(self, next: Visit) -> Bool {
  (here, there) = (@row.room.key, next.row.room.key)
  @row.building == next.row.building and here != "" and there != "" and here == there
}

pub proof fn never_in_two_classes_at_once(term: Term, a: Visit, b: Visit, minute: Int) {
  require compatible(term, a.section, b.section), a.is_taught(term), b.is_taught(term)
  claim if a.start() <= minute < a.end() and b.start() <= minute < b.end() { a.is_same_class(b) }
}

pub proof fn never_late(term: Term, a: Visit, b: Visit) {
  require compatible(term, a.section, b.section), a.is_taught(term), b.is_taught(term)
  require a.start() <= b.start(), not a.is_same_class(b)

  claim a.end() <= b.start()

  // No walk takes more than a day, so that's what an unknown one is given.
  claim a.stays_for(b)
    or b.start() - a.end() >= (term.walks.get((a.row.building, b.row.building)) else (24 * 60))
}

// Whatever the walks are, two rows in one room are only kept apart if their hours overlap.
pub proof fn never_walks_to_the_same_room(term: Term, a: Visit, b: Visit) {
  require a.stays_for(b)
  require a.row.day != b.row.day or a.row.end <= b.row.start or b.row.end <= a.row.start
  claim can_attend_both(term, a.row, b.row)
}

// Whichever dates the class and the busy time are on, the first ends in time for the second.
pub proof fn never_misses_a_busy_time(
  term: Term,
  visit: Visit,
  busy: BusyTime,
  week: Week,
  day: Day,
) {
  spec midnight = (week * 7 + Int(day)) * 24 * 60
  spec start = midnight + busy.start
  spec end = midnight + busy.end

  require keeps_free(term, visit.section, busy), visit.is_taught(term)
  require busy.weeks.has(week), busy.days.has(day)

  claim visit.end() <= start or end <= visit.start()
  claim if busy.building is some(building) {
    start - visit.end() >= (term.walks.get((visit.row.building, building)) else (24 * 60))
      or visit.start() - end >= (term.walks.get((building, visit.row.building)) else (24 * 60))
  }
}

// A busy time in a building rules out just what a class there would, if that had no room.
pub proof fn is_like_a_class(term: Term, class: Meeting, busy: BusyTime, like: Meeting) {
  require like.start == busy.start, like.end == busy.end, like.weeks == busy.weeks
  require busy.building == like.building, like.room.key == ""
  claim keeps_free_on(term, class, busy, like.day) == can_attend_both(term, class, like)
}

pub proof fn never_with_the_wrong_lecture(term: Term, lab: SectionId, other: SectionId) {
  require compatible(term, lab, other), lab != other
  claim if term.sections[lab].kind == :lab
      and term.sections[other].course == term.sections[lab].course {
    term.sections[lab].tied_to.size == 0 or term.sections[lab].tied_to.has(other)
  }
}
