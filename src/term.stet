// What's taught in a term: its courses, their sections, and when and where those meet.

pub type CourseId = index of Term.courses
pub type SectionId = index of Term.sections

pub table Day | label: Str {
  monday      | "Mon"
  tuesday     | "Tue"
  wednesday   | "Wed"
  thursday    | "Thu"
  friday      | "Fri"
  saturday    | "Sat"
  sunday      | "Sun"
}

// A time of day, in minutes since midnight.
pub type Minute = Int where 0 <= it <= 24 * 60

// A year has no more than 53 weeks, and some terms begin with a week 0.
pub type Week = Int where 0 <= it <= 53

// One class, which is held at the same time in each of its weeks.
pub data Meeting {
  day: Day,
  start: Minute,
  end: Minute,
  weeks: List<Week>,
  building: Text,
  room: Text = "",
} where start < end

pub type Kind = lecture | lab

// A lecture group or a lab. A student who's in it goes to all of its meetings.
pub data Section { course: CourseId, kind: Kind, name: Text, meetings: List<Meeting> = [] }

pub data Course {
  code: Text,
  title: Text,
  lectures: List<SectionId> = [],
  labs: List<SectionId> = [],
}

pub data Term { courses: List<Course> = [], sections: List<Section> = [] }
