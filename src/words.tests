// How the model writes names, times and weeks, and reads choices back. It doesn't use `wording`.
import ./busy { BusyTime }
import ./search { Choice }
import ./term { CourseId, Meeting, SectionId, Term, Week }

pub fn name(term: Term, id: SectionId) -> Text {
  section = term.sections[id]
  "{term.courses[section.course].code} {section.kind.name} {section.name}"
}

pub fn day(class: Meeting) -> Text { "MonTueWedThuFriSatSun"[Int(class.day) * 3..][..3] }

pub fn time(minute: Int) -> Text {
  "{minute / 600}{minute / 60 % 10}:{minute % 60 / 10}{minute % 10}"
}

pub fn span(class: Meeting) -> Text { "{time(class.start)}-{time(class.end)}" }

// Names weeks that are in order, if there are any.
pub fn week_list(numbers: [Week]) -> Text? {
  weeks = numbers.map(week => Int(week))
  starts = weeks.filter(week => not weeks.has(week - 1))
  ends = weeks.filter(week => not weeks.has(week + 1))
  runs = List.filled_by(starts.size, at => {
    if starts[at] == ends[at] { "{starts[at]}" } else { "{starts[at]}-{ends[at]}" }
  })

  match weeks.size {
    0 => none
    1 => "week {runs[0]}"
    else => "weeks {runs.join(", ")}"
  }
}

pub fn busy_when(busy: BusyTime) -> Text {
  days = busy.days.map(it => "MonTueWedThuFriSatSun"[Int(it) * 3..][..3])
  "{days.join(" ")} {time(busy.start)}-{time(busy.end)}"
}

pub fn busy_in_full(term: Term, busy: BusyTime) -> Text {
  var parts: List<Text> = [busy_when(busy)]
  if busy.building is some(id) { parts.push(term.buildings[id]) }
  weeks = week_list(busy.weeks) else panic("a busy time has a week")
  parts.push(if weeks == "weeks 0-53" { "every week" } else { weeks })
  parts.join(", ")
}

// Splits "a, b and c".
pub fn items(list: Str) -> List<Text> {
  list.replace(" and ", ", ").split_text(", ").map(item => copy item)
}

pub fn course_named(term: Term, code: Str) -> Choice {
  at = term.courses.find_where(course => course.code == code) else panic("no course is {code}")
  :course(CourseId.at(term.courses, at))
}

pub fn pin_named(term: Term, full_name: Str) -> Choice {
  for id: SectionId, _ in term.sections {
    if name(term, id) == full_name { return :pin(id) }
  }

  panic("no section is {full_name}")
}

// Returns what's between `start` and `end`, which the sentence has to have.
pub fn between(sentence: Str, start: Str, end: Str) -> Text {
  sentence.strip_prefix(start)?.strip_suffix(end)
    else panic("it should say {start}…{end}: {sentence}")
}
