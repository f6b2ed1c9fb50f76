// Works out how a class is in the way of another class or of a busy time, and in which weeks. That
// it's in the way at all is for `rules` to say.
import ./busy { BusyTime }
import ./rules { time_and_building }
import ./term { BuildingId, Day, Meeting, Minute, SectionId, Term, Week, join_weeks }

pub type Source = class(SectionId, Meeting) | busy_time(BusyTime)

// A class or a busy time, on one of its days. Only a busy time can have no building.
pub data Commitment {
  source: Source,
  day: Day,
  start: Minute,
  end: Minute,
  weeks: List<Week>,
  building: BuildingId?,
}

pub data Walk { from: BuildingId, to: BuildingId, minutes: Minute }

// Two commitments that a student can't both keep. `later` is on the same day, or on the next.
pub data Collision {
  earlier: Commitment,
  later: Commitment,
  // The walk that there's no time for, or none if the two overlap.
  walk: Walk?,
  // All the weeks in which it happens. Across midnight, they're those of the first day.
  weeks: List<Week>,
}

// These two classes, by their positions in their sections, have to be in each other's way.
pub fn between_classes(term: Term, a: SectionId, i: Size, b: SectionId, j: Size) -> Collision {
  (one, other) = (term.sections[a].meetings[i], term.sections[b].meetings[j])
  between(term, Commitment.of_class(a, one), Commitment.of_class(b, other))
}

// This class, by its position in its section, has to be in the way of the busy time on `day`.
pub fn with_busy_time(term: Term, id: SectionId, at: Size, time: BusyTime, day: Day) -> Collision {
  class = Commitment.of_class(id, term.sections[id].meetings[at])
  between(term, class, Commitment.of_busy_time(time, day))
}

fn Commitment.of_class(section: SectionId, meeting: Meeting) -> Commitment {
  Meeting { day, start, end, weeks, building, .. } = meeting
  Commitment { source: :class(section, meeting), day, start, end, weeks, building }
}

fn Commitment.of_busy_time(time: BusyTime, day: Day) -> Commitment {
  BusyTime { start, end, weeks, building, .. } = time
  Commitment { source: :busy_time(time), day, start, end, weeks, building }
}

fn between(term: Term, one: Commitment, other: Commitment) -> Collision {
  (earlier, later) = if one.comes_before(other) { (one, other) } else { (other, one) }
  if earlier.day == later.day and later.start < earlier.end {
    return Collision { earlier, later, walk: none, weeks: weeks_of_clash(term, earlier, later) }
  }

  (some(from), some(to)) =
    (earlier.building, later.building) else panic("a busy time with no building needs no walk")
  walk = Walk { from, to, minutes: term.walks[(from, to)] }
  Collision { earlier, later, walk, weeks: weeks_of_walk(term, earlier, later) }
}

fn Commitment.comes_before(self, other: Commitment) -> Bool {
  if @day == other.day { @start <= other.start } else { Int(other.day) == (Int(@day) + 1) % 7 }
}

// A clash is named by its hours alone.
fn weeks_of_clash(term: Term, earlier: Commitment, later: Commitment) -> List<Week> {
  weeks_when(term, earlier, later, (from, to) => {
    (from.start, from.end) == (earlier.start, earlier.end)
      and (to.start, to.end) == (later.start, later.end)
      and not are_one_class(from, to)
  })
}

// A walk is named by when and where the student leaves, and when and where they have to arrive.
fn weeks_of_walk(term: Term, earlier: Commitment, later: Commitment) -> List<Week> {
  weeks_when(term, earlier, later, (from, to) => {
    (from.end, from.building) == (earlier.end, earlier.building)
      and (to.start, to.building) == (later.start, later.building)
      and not are_in_one_room(from, to)
  })
}

// What's said of a class may be true of its section's other rows too, as when the room changes by
// the week. So this returns the weeks of every pair that's `alike`.
fn weeks_when(
  term: Term,
  earlier: Commitment,
  later: Commitment,
  alike: fn(Commitment, Commitment) -> Bool,
) -> List<Week> {
  arrivals = later.with_other_rows(term)
  join_weeks(earlier.with_other_rows(term).flat_map(from => {
    arrivals.filter(to => alike(from, to)).map(to => from.weeks_followed_by(to))
  }))
}

// Returns all that its section has on that day. A busy time stands alone.
fn Commitment.with_other_rows(self, term: Term) -> List<Commitment> {
  :class(section, _) = @source else return [self]
  that_day = term.sections[section].meetings.filter(meeting => meeting.day == @day)
  that_day.map(meeting => Commitment.of_class(section, meeting))
}

// A Monday that follows a Sunday is in the next week.
fn Commitment.weeks_followed_by(self, next: Commitment) -> List<Week> {
  weeks_later = if @day is :sunday and next.day is :monday { 1 } else { 0 }
  @weeks.filter(week => next.weeks.any(other => other == week + weeks_later))
}

fn are_one_class(a: Commitment, b: Commitment) -> Bool {
  (:class(section, one), :class(other_section, other)) = (a.source, b.source) else return false
  section == other_section and time_and_building(one) == time_and_building(other)
}

fn are_in_one_room(a: Commitment, b: Commitment) -> Bool {
  (a.source, b.source) is (:class(_, one), :class(_, other)) and one.shares_room_with(other)
}
