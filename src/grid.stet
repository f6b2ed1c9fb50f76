// Draws sections and busy times on a grid of the week, with a column for each day.
import unicode
import extra/tui { Frame, Style }
import ./busy { BusyTime }
import ./term { Day, Meeting, SectionId, Term, join_weeks }
import ./wording

// `edge` is one character, which runs down the left of each class so that it shows without color.
pub data Entry { section: SectionId, edge: Text, style: Style = Style {} }

// Busy times have an edge of their own, which no class has.
pub data BusyTimes { times: List<BusyTime> = [], edge: Text = "", style: Style = Style {} }

const hour_label_width = 2

// The hours that the grid covers, and how finely.
type Scale { first_hour: Int, end_hour: Int, minutes_per_row: Int }

// It covers the working day and any classes outside it, as finely as `max_rows` allows.
fn Scale.new(meetings: [Meeting], max_rows: Int) -> Scale {
  var scale = Scale { first_hour: 9, end_hour: 17, minutes_per_row: 0 }
  for meeting in meetings {
    scale.first_hour = min(scale.first_hour, meeting.start / 60)
    scale.end_hour = max(scale.end_hour, Int(meeting.end).ceil_div(60))
  }

  for minutes in [15, 20, 30, 60, 120, 180, 240] {
    scale.minutes_per_row = minutes
    if scale.rows() <= max_rows { break }
  }

  scale
}

fn Scale.rows(self) -> Int { ((@end_hour - @first_hour) * 60).ceil_div(@minutes_per_row) }

fn Scale.row_at(self, minute: Int) -> Int { (minute - @first_hour * 60) / @minutes_per_row }

// Returns the part of a busy time that's within the grid's hours, if any is.
fn Scale.part_of(self, time: BusyTime) -> (Int, Int)? {
  (start, end) = (max(Int(time.start), @first_hour * 60), min(Int(time.end), @end_hour * 60))
  if start < end { (start, end) } else { none }
}

// A section's meetings at one time of one day. There are several if its room changes by the week.
type Class { entry: Entry, meetings: List<Meeting> }

// Returns the day's classes in the order that they start.
fn classes_on(term: Term, entries: [Entry], day: Day) -> List<Class> {
  entries
    .flat_map(entry => {
      meetings = term.sections[entry.section].meetings.filter(meeting => meeting.day == day)
      by_time = meetings.group_by(meeting => (meeting.start, meeting.end)).values()
      by_time.map(same => Class { entry, meetings: same })
    })
    .sorted_by(class => class.start())
}

fn Class.start(self) -> Int { @meetings[0].start }

fn Class.end(self) -> Int { @meetings[0].end }

// A class covers the rows from `top` up to `bottom`. Classes that share a row, as those in
// alternate weeks do, are put side by side in lanes.
type Block { top: Int, bottom: Int, lane: Int = 0 }

// Returns the blocks for a day's times, which are in the order that they start. They're in
// clusters, each of which shares no row with another.
fn clusters_of(times: [(Int, Int)], scale: Scale) -> List<List<Block>> {
  var clusters = List<List<Block>>()
  for (start, end) in times {
    var block = Block { top: scale.row_at(start), bottom: scale.row_at(end - 1) + 1 }

    // A class gives up its last row to one that follows it, or they'd seem to overlap.
    if times.first_where(next => next.0 >= end) is some(next) {
      block.bottom = max(block.top + 1, min(block.bottom, scale.row_at(next.0)))
    }

    beside = (clusters.last() else []).filter(other => other.bottom > block.top)
    while beside.any(other => other.lane == block.lane) { block.lane += 1 }
    if beside.is_empty() { clusters.push([block]) } else { clusters[clusters.size - 1].push(block) }
  }

  clusters
}

// The cells from `top` up to `bottom`, and from `left` up to `right`.
type Area { top: Int, bottom: Int, left: Int, right: Int }

fn Area.width(self) -> Int { @right - @left }

// Returns the widest piece of one of its rows that isn't in any of `taken`. That may have no width.
fn Area.free_part(self, row: Int, taken: [Area]) -> Area {
  var widest = Area { top: row, bottom: row + 1, left: @left, right: @left }, from = @left
  for column in @left..@right {
    if taken.any(area => area.top <= row < area.bottom and area.left <= column < area.right) {
      from = column + 1
    } else if column + 1 - from > widest.width() {
      (widest.left, widest.right) = (from, column + 1)
    }
  }

  widest
}

// Returns an area for each of the times, in the day's column that starts at `left`.
fn lay_out(times: [(Int, Int)], scale: Scale, left: Int, day_width: Int) -> List<Area> {
  clusters_of(times, scale).flat_map(cluster => {
    lanes = 1 + (cluster.map(block => block.lane).max() else panic("a cluster has a class"))
    cluster.map(block => {
      (from, to) = (block.lane * day_width / lanes, (block.lane + 1) * day_width / lanes)
      Area { top: block.top, bottom: block.bottom, left: left + from, right: left + to }
    })
  })
}

// Half of a time or a list of weeks would mislead, but half of a name still tells them apart.
fn fit_line(edge: Str, line: Str, is_name: Bool, width: Int) -> Text {
  shown = if is_name or tui.display_width(line) < width { line } else { "" }
  unicode.fit("{edge}{shown}", width, ellipsis: if width > 4 { "…" } else { "" })
}

fn Class.draw(self, edit frame: Frame, term: Term, area: Area) {
  (entry, meetings) = (@entry, @meetings)
  section = term.sections[entry.section]
  places = Set.of(meetings.map(meeting => wording.place(term, meeting))).keys()
  weeks = join_weeks(meetings.map(meeting => meeting.weeks))
  lines = [
    copy term.courses[section.course].code,
    "{section.kind.name[..3]} {section.name}",
    wording.hours(meetings[0].start, meetings[0].end),
    places.join(" or "),
    wording.weeks(weeks),
  ]

  for at in 0..area.bottom - area.top {
    text = fit_line(entry.edge, lines.get(at) else "", is_name: at < 2, width: area.width())
    frame.put(area.left, 1 + area.top + at, text, entry.style)
  }
}

// A busy time gets the cells of its area that no class has, and its name goes where those are
// widest.
fn BusyTimes.draw_one(
  self,
  edit frame: Frame,
  term: Term,
  time: BusyTime,
  area: Area,
  taken: [Area],
) {
  parts = List
    .filled_by(area.bottom - area.top, at => area.free_part(area.top + at, taken))
    .filter(part => part.width() > 0)
  name_at = parts.find_max_by(part => part.width()) else return
  var lines: List<Text> = [time.name, wording.hours(time.start, time.end)]
  if time.building is some(building) { lines.push(term.buildings[building]) }
  lines.push(wording.busy_weeks(time))
  for at, part in parts {
    line = lines.get(at - name_at) else ""
    text = fit_line(@edge, line, is_name: at == name_at, width: part.width())
    frame.put(part.left, 1 + part.top, text, @style)
  }
}

// Saturday and Sunday only get a column if they have a class. Only classes set the hours, too.
pub fn draw(edit frame: Frame, term: Term, entries: [Entry], busy_times: BusyTimes = BusyTimes {}) {
  meetings = entries.flat_map(entry => term.sections[entry.section].meetings)
  days = Day.all.filter(day => {
    day is not (:saturday | :sunday) or meetings.any(meeting => meeting.day == day)
  })

  day_width = (frame.columns - hour_label_width) / days.size
  if day_width < 1 { return }

  scale = Scale.new(meetings, frame.rows - 1)
  for row in 0..scale.rows() {
    minute = scale.first_hour * 60 + row * scale.minutes_per_row
    if minute % 60 != 0 { continue }
    rule = " .".pad_end(day_width).repeat(days.size)
    frame.put(0, 1 + row, "{(minute / 60).zero_pad(2)}{rule}", Style { dim: true })
  }

  for column, day in days {
    left = hour_label_width + column * day_width
    frame.put(left, 0, " {day.label}", Style { bold: true })
    classes = classes_on(term, entries, day)
    areas = lay_out(classes.map(class => (class.start(), class.end())), scale, left, day_width)
    for at, class in classes { class.draw(edit frame, term, areas[at]) }

    inside = busy_times.times
      .filter(time => time.days.has(day))
      .filter_map(time => scale.part_of(time).map(hours => (hours, copy time)))
      .sorted_by(((hours, _)) => hours.0)
    for at, area in lay_out(inside.map(((hours, _)) => hours), scale, left, day_width) {
      busy_times.draw_one(edit frame, term, inside[at].1, area, taken: areas)
    }
  }
}
