// What's taught in a term: its courses, their sections, and when and where those meet.
import unicode

pub type CourseId = index of Term.courses
pub type SectionId = index of Term.sections
pub type BuildingId = index of Term.buildings

pub table Day | label: Str {
  monday      | "Mon"
  tuesday     | "Tue"
  wednesday   | "Wed"
  thursday    | "Thu"
  friday      | "Fri"
  saturday    | "Sat"
  sunday      | "Sun"
}

pub const minutes_per_day = 24 * 60

// A number of minutes within a day. A time of day counts them from midnight.
pub type Minute = Int where 0 <= it <= minutes_per_day

// A year has no more than 53 weeks, and some terms begin with a week 0.
pub type Week = Int where 0 <= it <= 53

// Returns the weeks that are in any of the lists, in order and each of them once.
pub fn join_weeks(lists: [List<Week>]) -> List<Week> {
  var weeks = lists.flat_map(list => list)
  weeks.sort()
  weeks.dedup()
  weeks
}

expect join_weeks([[3, 53], [], [0, 3, 4]]) == [0, 3, 4, 53]

// Rooms are matched by their keys, which searches compare too often to work out each time. Both
// fields are empty if a row names no room.
pub type Room { pub readonly name: Text, pub readonly key: Text }

pub fn Room.new(name: Str) -> Room { Room { name, key: unicode.name_key(name) } }

// A class, which is held at the same time in each of its weeks. If it has several rooms, it has a
// meeting for each.
pub data Meeting {
  day: Day,
  start: Minute,
  end: Minute,
  weeks: List<Week>,
  building: BuildingId,
  room: Room,
} where start < end

pub fn Meeting.shares_room_with(self, other: Meeting) -> Bool {
  @building == other.building and not @room.key.is_empty() and @room.key == other.room.key
}

pub type Kind = lecture | lab

// A lecture group or a lab. A student who's in it goes to all of its meetings.
pub data Section {
  course: CourseId,
  kind: Kind,
  name: Text,
  meetings: List<Meeting> = [],
  // The lecture groups that a lab may be taken with. If it's empty, any will do.
  tied_to: List<SectionId> = [],
}

pub data Course {
  code: Text,
  title: Text,
  lectures: List<SectionId> = [],
  labs: List<SectionId> = [],
}

pub data Term {
  courses: List<Course> = [],
  sections: List<Section> = [],
  // Those that have classes, and then any others that the walks name.
  buildings: List<Text> = [],
  // The minutes that it takes to walk from each building with classes to each, itself included. The
  // other buildings have just the walks that were given, in both directions.
  walks: Map<(BuildingId, BuildingId), Minute> = Map(),
}

// A timetable has a slot for a lecture of each course, and one for a lab. The sections that could
// fill the same slot are rivals.
pub type SlotId = (CourseId, Kind)

pub fn slot_of(term: Term, id: SectionId) -> SlotId {
  (term.sections[id].course, term.sections[id].kind)
}

pub spec fn is_filed_as(term: Term, id: SectionId, course: CourseId, kind: Kind) -> Bool {
  term.sections.get(Int(id)) is some(section) and section.course == course and section.kind == kind
}

// Each course lists all of its own lectures and labs, and no others. Only a lab has ties, and those
// are to lectures of its own course.
pub spec fn is_well_filed(term: Term) -> Bool {
  (every id: CourseId {
    if term.courses.get(Int(id)) is some(course) {
      (every lecture in course.lectures { is_filed_as(term, lecture, id, :lecture) })
        and every lab in course.labs { is_filed_as(term, lab, id, :lab) }
    }
  })
    and every id: SectionId {
      if term.sections.get(Int(id)) is some(section) {
        term.courses.get(Int(section.course)) is some(course)
          and (if section.kind == :lecture { course.lectures } else { course.labs }).has(id)
          and every lecture in section.tied_to {
            section.kind == :lab and is_filed_as(term, lecture, section.course, :lecture)
          }
      }
    }
}
