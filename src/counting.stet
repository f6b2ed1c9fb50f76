// Counts the complete timetables that each section allows, without listing them.
//
// Classes that meet once a week are cheap to count with a diagram that sweeps through the week.
// Those that meet on several days, or have labs tied to them, can make it too large. So as many of
// those as necessary are left out, and it's run once for each way to choose them.
part proofs/counter

import bitset { BitSet }
import ./diagram { Diagram, TooLarge }
import ./puzzle {
  Puzzle, are_exclusive, are_within, is_mutual, only, same_ways, split_on_group, too_few_groups,
  ways, ways_by_group, ways_with,
}
import ./rules
import ./term { Day, SectionId, Term }

pub data Counts { total: i128 = 0, by_section: Map<SectionId, i128> = Map() }

// Sections of one course and kind that fit with just the same others, as parallel labs do.
type Twins = List<SectionId>

// The lectures or the labs of one course.
type Group = List<Twins>

fn fit(term: Term, a: SectionId, b: SectionId) -> Bool { rules.conflict(term, a, b) is none }

fn groups_of(term: Term, sections: [SectionId]) -> List<Group> {
  by_group = sections.group_by(id => (term.sections[id].course, term.sections[id].kind))
  by_group.values().map(members => {
    members.group_by(id => sections.map(other => other != id and fit(term, id, other))).values()
  })
}

// Whether the section links one day of the week to another.
fn links_days(term: Term, id: SectionId) -> Bool {
  section = term.sections[id]
  section.meetings.any(meeting => meeting.day != section.meetings[0].day)
    or term.courses[section.course].labs.any(lab => term.sections[lab].tied_to.has(id))
}

// Sorts the options into the order of the sweep. That's by time of day, within each set of days
// that some section joins, such as Monday, Wednesday and Friday.
fn sweep_order(term: Term, options: [Twins]) -> List<Twins> {
  var set_of_day = Day.all.map(day => Int(day))
  for twins in options {
    meetings = term.sections[twins[0]].meetings
    joined = meetings.map(meeting => set_of_day[Int(meeting.day)])
    set_of_day = set_of_day.map(set => if joined.has(set) { joined[0] } else { set })
  }

  options.sorted_by(twins => {
    first = term.sections[twins[0]].meetings[0]
    (set_of_day[Int(first.day)], first.start, first.end, Int(first.day))
  })
}

// The groups, split between a diagram and those that are tried an option at a time.
type Counter {
  options: List<Twins>,
  // The number of sections that each option stands for.
  sizes: List<u32>,
  fits: List<BitSet>,
  groups: List<BitSet>,
  // The number of groups, from the first, that the diagram leaves out.
  left_out: Size,
  diagram: Diagram,
}

fn Counter.new(term: Term, groups: [Group], left_out: Size, max_nodes: Size) -> Counter {
  options = sweep_order(term, groups[left_out..].flat_map(group => group))
    + groups[..left_out].flat_map(group => group)
  fits = options.map(twins => {
    positions(options, other => other != twins and fit(term, twins[0], other[0]))
  })

  members = groups.map(group => positions(options, twins => group.has(twins)))
  diagram = Diagram.new(Puzzle { fits, groups: members[left_out..] }, max_nodes)
  Counter {
    options,
    sizes: options.map(twins => u32(twins.size)),
    fits,
    groups: members,
    left_out,
    diagram,
  }
}

fn positions(options: [Twins], is_wanted: fn(Twins) -> Bool) -> BitSet {
  var wanted = BitSet.new()
  for at, twins in options {
    if is_wanted(twins) { wanted.add(at) }
  }

  wanted
}

// Counts the ways to fill the groups from `first` on with the options that are `left`, times
// `scale`. For each option, it adds those that take any one of its twins to `uses`.
fn Counter.count(self, first: Size, left: BitSet, scale: i128, edit uses: [i128]) -> i128 {
  spec weights = only(@sizes, left)
  spec open = @groups[first..]
  proved require @is_sound(), first <= @left_out, are_within(weights, open)
  proved require scale >= 0, uses.size == @sizes.size
  claim result == scale * ways(@fits, weights, open.size)
  claim every option in 0..uses.size {
    (uses[option] - (old uses)[option]) * @sizes[option]
      == scale * (
        ways(@fits, weights, open.size) - ways(@fits, weights.with_item_at(option, 0), open.size)
      )
  }

  if not @groups[first..].all(group => group.has_any(left)) {
    proof has_no_way(self, first, left)
    return 0
  }

  if first == @left_out {
    left_sizes = List.filled_by(@sizes.size, at => if left.has(at) { @sizes[at] } else { 0 })
    prove left_sizes == weights
    proof is_left_to_diagram(self, left_sizes)
    return @diagram.count(left_sizes, scale, edit uses)
  }

  var total = i128(0)
  for option, twins in @sizes {
    invariant total == scale * ways_by_group(@fits, weights, open.size, open[0], option)
    invariant every other in 0..uses.size {
      (uses[other] - (old uses)[other]) * @sizes[other]
        == scale * share(@fits, weights, open, option, other)
    }

    if not (@groups[first].has(option) and left.has(option)) {
      proof adds_nothing(@fits, weights, open, option)
      continue
    }

    var rest = copy left
    rest.retain_all(@fits[option])
    proof leaves_later_groups(self, first, left, option, rest)
    spec before = uses[..]
    found = @count(first + 1, rest, scale * twins, edit uses)
    spec between = uses[..]
    uses[option] += found / twins
    total += found
    proof adds_its_share(
      self,
      first,
      left,
      option,
      rest,
      scale,
      found,
      old uses,
      before,
      between,
      uses,
    )
  }

  proof shares_add_up(self, first, weights)
  total
}

fn counter_for(term: Term, groups: [Group], max_nodes: Size) -> Counter {
  var left_out = 0
  loop {
    // This ends, since a diagram of no groups is never too large.
    return Counter.new(term, groups, left_out, max_nodes) catch TooLarge(_) {
      left_out += 1
      continue
    }
  }
}

// Counts the timetables that have one of `offered` for each course and kind among them. Returns
// none if there might be too many for an i128, which takes thousands of sections in each course.
pub fn count(term: Term, offered: [SectionId], max_nodes: Size = 200_000) -> Counts? {
  if offered.is_empty() { return Counts {} }
  groups = groups_of(term, offered)
    .sorted_by(group => (not group.any(twins => links_days(term, twins[0])), group.size))

  var bound = i128(1)
  for group in groups {
    bound = try bound.checked_mul(group.sum(twins => twins.size))
  }

  counter = counter_for(term, groups, max_nodes)
  var uses = List.filled(counter.options.size, i128(0))
  total = counter.count(0, positions(counter.options, _ => true), 1, edit uses)

  var by_section = Map<SectionId, i128>()
  for at, twins in counter.options {
    for section in twins { by_section[section] = uses[at] }
  }

  Counts { total, by_section }
}
