// How sections, times and weeks are written for people.
import ./busy { BusyTime, every_week }
import ./term { Day, Meeting, Minute, SectionId, Term, Week }

pub fn clock(minute: Minute) -> Text { "{(minute / 60).zero_pad(2)}:{(minute % 60).zero_pad(2)}" }

// Writes weeks that are in order as "week 3" or "weeks 1-6, 8".
pub fn weeks(numbers: [Week]) -> Text {
  var runs = List<Text>(), first = 0
  for at, week in numbers {
    if numbers.get(at + 1) is some(next) and next == week + 1 { continue }
    runs.push(if at == first { "{week}" } else { "{numbers[first]}-{week}" })
    first = at + 1
  }

  "{if numbers.size == 1 { "week" } else { "weeks" }} {runs.join(", ")}"
}

pub fn hours(start: Minute, end: Minute) -> Text { "{clock(start)}-{clock(end)}" }

pub fn place(term: Term, meeting: Meeting) -> Text {
  "{term.buildings[meeting.building]} {meeting.room.name}".trim()
}

// Such as "CHEM101 lab B2".
pub fn section_name(term: Term, id: SectionId) -> Text {
  section = term.sections[id]
  "{term.courses[section.course].code} {section.kind.name} {section.name}"
}

fn meetings_in_order(term: Term, id: SectionId) -> List<Meeting> {
  term.sections[id].meetings.sorted_by(meeting => (Int(meeting.day), meeting.start))
}

// Such as "MoWe 09:00, Fr 13:00", for a narrow list.
pub fn start_times(term: Term, id: SectionId) -> Text {
  by_start = meetings_in_order(term, id).group_by(meeting => meeting.start)
  times = by_start.map((start, same) => {
    days = Day.all.filter(day => same.any(meeting => meeting.day == day))
    "{days.map(day => day.label[..2]).join("")} {clock(start)}"
  })

  times.join(", ")
}

// Returns lines such as "Mon Wed 09:00-09:50, Curie 101, weeks 1-12". Meetings share a line if
// they differ only in their day.
pub fn schedule(term: Term, id: SectionId) -> List<Text> {
  patterns = meetings_in_order(term, id).group_by(meeting => Meeting { ..meeting, day: :monday })
  patterns.values().map(same => {
    days = same.map(meeting => meeting.day.label).join(" ")
    first = same[0]
    "{days} {hours(first.start, first.end)}, {place(term, first)}, {weeks(first.weeks)}"
  })
}

// Such as "Mon Tue 13:00-17:00".
pub fn days_and_hours(time: BusyTime) -> Text {
  "{time.days.map(day => day.label).join(" ")} {hours(time.start, time.end)}"
}

pub fn busy_weeks(time: BusyTime) -> Text {
  if time.weeks == every_week { "every week" } else { weeks(time.weeks) }
}

// Such as "Mon Tue 13:00-17:00, Turing, weeks 1-6".
pub fn busy_schedule(term: Term, time: BusyTime) -> Text {
  building = time.building.map(id => ", {term.buildings[id]}") else ""
  "{days_and_hours(time)}{building}, {busy_weeks(time)}"
}

// Such as "lecture L1 or L2".
pub fn tied_lectures(term: Term, lab: SectionId) -> Text {
  "lecture {term.sections[lab].tied_to.map(id => term.sections[id].name).join(" or ")}"
}

pub fn with_commas(count: i128) -> Text {
  if count < 1000 {
    "{count}"
  } else {
    "{with_commas(count / 1000)},{Int(count % 1000).zero_pad(3)}"
  }
}

pub fn timetables(count: i128) -> Text {
  "{with_commas(count)} complete {if count == 1 { "timetable" } else { "timetables" }}"
}

expect with_commas(999) == "999" and with_commas(1_000_020) == "1,000,020"
expect weeks([53]) == "week 53"
expect weeks([0, 1, 2, 4, 6, 7]) == "weeks 0-2, 4, 6-7"
