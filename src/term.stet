// What's taught in a term: its courses, their sections, and when and where those meet.

pub type CourseId = index of Term.courses
pub type SectionId = index of Term.sections
pub type BuildingId = index of Term.buildings

pub table Day | label: Str {
  monday      | "Mon"
  tuesday     | "Tue"
  wednesday   | "Wed"
  thursday    | "Thu"
  friday      | "Fri"
  saturday    | "Sat"
  sunday      | "Sun"
}

// A number of minutes within a day. A time of day counts them from midnight.
pub type Minute = Int where 0 <= it <= 24 * 60

// A year has no more than 53 weeks, and some terms begin with a week 0.
pub type Week = Int where 0 <= it <= 53

// One class, which is held at the same time in each of its weeks.
pub data Meeting {
  day: Day,
  start: Minute,
  end: Minute,
  weeks: List<Week>,
  building: BuildingId,
  room: Text = "",
} where start < end

pub type Kind = lecture | lab

// A lecture group or a lab. A student who's in it goes to all of its meetings.
pub data Section {
  course: CourseId,
  kind: Kind,
  name: Text,
  meetings: List<Meeting> = [],
  // The lecture groups that a lab may be taken with. If it's empty, any will do.
  tied_to: List<SectionId> = [],
}

pub data Course {
  code: Text,
  title: Text,
  lectures: List<SectionId> = [],
  labs: List<SectionId> = [],
}

pub data Term {
  courses: List<Course> = [],
  sections: List<Section> = [],
  buildings: List<Text> = [],
  // The minutes that it takes to walk from each building to each, itself included.
  walks: Map<(BuildingId, BuildingId), Minute> = Map(),
}
