// Counts the complete timetables that each section allows, without listing them.
//
// Classes that meet once a week are cheap to count with a diagram that sweeps through the week.
// Those that meet on several days, or have labs tied to them, can make it too large. So as many of
// those as necessary are left out, and it's run once for each way to choose them. Where that
// leaves fewer combinations than the diagram has nodes, those are tried one by one instead.
part proofs/counter, proofs/pairs, proofs/twins

import bitset { BitSet }
import ./combinations { are_samples, can_join, fitting, sets_of, timetables_with }
import ./diagram { Diagram, TooLarge }
import ./plan { are_offers }
import ./puzzle {
  Puzzle, are_exclusive, are_some_of, are_within, is_mutual, only, same_ways, split_on,
  split_on_slot, too_few_slots, ways, ways_by_slot, ways_with,
}
import ./rules
import ./search { Choice, are_rivals }
import ./term { Day, SectionId, Term, slot_of }

pub data Counts { total: i128 = 0, by_section: Map<SectionId, i128> = Map() }

// Sections of one slot that fit with just the same others, as parallel labs do.
type Twins = List<SectionId>

// A slot's sections, which are the lectures or the labs of one course, split into twins.
type SlotTwins = List<Twins>

fn fit(term: Term, a: SectionId, b: SectionId) -> Bool {
  claim result == can_join(term, a, b)

  a != b and rules.conflict(term, a, b) is none
}

// Splits a slot's sections by which of `sections` they fit with.
fn twins_among(term: Term, sections: [SectionId], rivals: [SectionId]) -> SlotTwins {
  proved require rivals.size > 0,
    every rival in rivals { sections.has(rival) and are_rivals(term, rivals[0], rival) }

  claim is_slot(term, sections, result) and rivals.has(result[0][0])

  by_fit = rivals.group_by(id => sections.map(other => fit(term, id, other)))
  prove by_fit.has(sections.map(other => fit(term, rivals[0], other)))
  prove every key, twins in by_fit {
    are_twins(term, sections, twins) and rivals.has(twins[0])
  } by {
    prove every id in twins {
      rivals.has(id) and every at, other in sections { key[at] == can_join(term, id, other) }
    }
  }

  by_fit.values()
}

fn slots_of(term: Term, sections: [SectionId]) -> List<SlotTwins> {
  require sections.all(id => Int(id) < term.sections.size)
  claim are_slots(term, sections, result)

  by_slot = sections.group_by(id => slot_of(term, id))
  prove every slot_id, rivals in by_slot {
    rivals.size > 0
      and every rival in rivals { sections.has(rival) and slot_of(term, rival) == slot_id }
  }

  all = by_slot.values()
  slots = all.map(rivals => twins_among(term, sections, rivals))
  prove every section in sections {
    any rivals in all { rivals.has(section) }
  }

  prove every i, a in all {
    every j, b in all { i == j or slot_of(term, a[0]) != slot_of(term, b[0]) }
  }

  prove every at, slot in slots {
    is_slot(term, sections, slot) and slot_of(term, slot[0][0]) == slot_of(term, all[at][0])
  }

  slots
}

// Whether the section links one day of the week to another.
fn links_days(term: Term, id: SectionId) -> Bool {
  section = term.sections[id]
  section.meetings.any(meeting => meeting.day != section.meetings[0].day)
    or term.courses[section.course].labs.any(lab => term.sections[lab].tied_to.has(id))
}

// Slots are left out of the diagram from the first. So those that link days come first, since
// they're what makes it large. Then a slot with fewer options comes earlier, since the rest are
// counted again for each option that's tried. The order only changes the speed.
fn trying_order(term: Term, slot: SlotTwins) -> (Bool, Size) {
  (not slot.any(twins => links_days(term, twins[0])), slot.size)
}

// Sorts the options into the order of the sweep. That's by time of day, within each set of days
// that some section joins, such as Monday, Wednesday and Friday.
fn sweep_order(term: Term, options: [Twins]) -> List<Twins> {
  claim every twins in result { options.has(twins) }

  var set_of_day = Day.all.map(day => Int(day))
  for twins in options {
    meetings = term.sections[twins[0]].meetings
    joined = meetings.map(meeting => set_of_day[Int(meeting.day)])
    set_of_day = set_of_day.map(set => if joined.has(set) { joined[0] } else { set })
  }

  options.sorted_by(twins => {
    first = term.sections[twins[0]].meetings[0]
    (set_of_day[Int(first.day)], first.start, first.end, Int(first.day))
  })
}

// The slots, split between a diagram and those that are tried an option at a time.
type Counter {
  options: List<Twins>,
  // The number of sections that each option stands for.
  sizes: List<u32>,
  fits: List<BitSet>,
  // For each option, the sizes of those that fit with it, and 0 for the rest. That's
  // quicker to look up than `fits`.
  sizes_beside: List<List<u32>>,
  // For each slot, the options that could fill it.
  slot_bits: List<BitSet>,
  // The diagram has the slots from this one on.
  first_in_diagram: Size,
  diagram: Diagram,
}

fn Counter.new(
  term: Term,
  offered: [SectionId],
  slots: [SlotTwins],
  first_in_diagram: Size,
  max_nodes: Size,
) -> Counter {
  proved require are_slots(term, offered, slots)
  claim if succeeds {
    result.is_sound() and result.mirrors(term, offered) and result.slot_bits.size == slots.size
  }

  options = sweep_order(term, slots[first_in_diagram..].flat_map(slot => slot))
    + slots[..first_in_diagram].flat_map(slot => slot)

  fits = options.map(twins => positions(options.map(other => fit(term, twins[0], other[0]))))
  slot_bits = slots.map(slot => {
    positions(options.map(twins => slot_of(term, twins[0]) == slot_of(term, slot[0][0])))
  })

  sizes = sizes_of(options, offered)
  proof is_set_up(term, offered, slots, options, sizes, fits, slot_bits)
  diagram = Diagram.new(Puzzle { fits, slot_bits: slot_bits[first_in_diagram..] }, max_nodes)
  sizes_beside = fits.map(kept => sizes_within(sizes, kept))
  Counter { options, sizes, fits, sizes_beside, slot_bits, first_in_diagram, diagram }
}

fn find_option(options: [Twins], section: SectionId) -> Size {
  claim result == option_of(options, section)

  options.find_where(twins => twins.has(section)) else panic("every section is in a slot")
}

fn sizes_of(options: [Twins], offered: [SectionId]) -> List<u32> {
  claim result.size == options.size and are_sizes(options, offered, result)
  claim every section in offered { option_of(options, section) >= 0 }

  var sizes = List.filled(options.size, u32(0))
  for section in offered { sizes[find_option(options, section)] += 1 }

  sizes
}

fn positions(are_wanted: [Bool]) -> BitSet {
  claim every at: Int {
    result.has(at) == (0 <= at < are_wanted.size and are_wanted[at])
  }

  var wanted = BitSet.new()
  for at, is_wanted in are_wanted {
    if is_wanted { wanted.add(at) }
  }

  wanted
}

fn sizes_within(sizes: [u32], kept: BitSet) -> List<u32> {
  claim result == only(sizes, kept)

  List.filled_by(sizes.size, at => if kept.has(at) { sizes[at] } else { 0 })
}

// The options of one slot that fit with all that have been taken.
type OptionsLeft = List<Int>

spec fn Counter.can_count(self, left: [OptionsLeft], scale: Int, uses: [i128]) -> Bool {
  @is_sound() and @are_left(left) and scale >= 0 and uses.size == @sizes.size
}

// `total` is `scale` times the ways to fill the last slots with the options that each has `left`.
// Each option's uses have grown by those that take any one of its twins.
spec fn Counter.has_counted(
  self,
  left: [OptionsLeft],
  scale: Int,
  before: [i128],
  after: [i128],
  total: Int,
) -> Bool {
  weights = weights_left(@sizes, left)
  all = ways(@fits, weights, left.size)
  total == scale * all and after.size == before.size and every option in 0..after.size {
    (after[option] - before[option]) * @sizes[option]
      == scale * (all - ways(@fits, weights.with_item_at(option, 0), left.size))
  }
}

// There are three ways to count, which give the same answer. This picks the quickest.
fn Counter.count(self, left: [OptionsLeft], scale: i128, edit uses: [i128]) -> i128 {
  proved require @can_count(left, scale, uses)
  claim @has_counted(left, scale, old uses, uses, result)

  if left.is_empty() { return scale }
  if left.any(options => options.is_empty()) {
    proof has_no_way(self, left)
    return 0
  }

  if left.size == @slot_bits.size - @first_in_diagram and @is_diagram_quicker(left) {
    @count_by_diagram(left, scale, edit uses)
  } else if left.size == 2 {
    @count_by_pairs(left, scale, edit uses)
  } else {
    @count_by_trying(left, scale, edit uses)
  }
}

// The diagram visits all of its nodes, however few options are left.
fn Counter.is_diagram_quicker(self, left: [OptionsLeft]) -> Bool {
  var tries = 1.0
  for options in left { tries *= F64(options.size) }
  tries > F64(@diagram.size())
}

// Counts the very slots that the diagram has, in one sweep.
fn Counter.count_by_diagram(self, left: [OptionsLeft], scale: i128, edit uses: [i128]) -> i128 {
  proved require @can_count(left, scale, uses), left.size == @slot_bits.size - @first_in_diagram
  claim @has_counted(left, scale, old uses, uses, result)

  proof are_in_open_slots(self, left)
  @diagram.count(weigh_options_left(@sizes, left), scale, edit uses)
}

fn weigh_options_left(sizes: [u32], left: [OptionsLeft]) -> List<u32> {
  claim result == weights_left(sizes, left)

  var weights = List.filled(sizes.size, u32(0))
  all = left.flat_map(options => options)
  for done, option in all {
    invariant every at in 0..sizes.size {
      weights[at] == if all[..done].has(at) { sizes[at] } else { 0 }
    }

    weights[option] = sizes[option]
  }

  weights
}

// Counts the last two slots, by adding up the partners that each option has in the other.
fn Counter.count_by_pairs(self, left: [OptionsLeft], scale: i128, edit uses: [i128]) -> i128 {
  proved require @can_count(left, scale, uses), left.size == 2
  claim @has_counted(left, scale, old uses, uses, result)

  // A pass only adds to the uses of one slot, which keeps its inner loop a plain sum. So each slot
  // needs a pass. Both find the same pairs, and only one of their totals is needed.
  _ = @add_pairs(left[1], left[0], scale, edit uses)
  spec halfway = uses[..]
  total = @add_pairs(left[0], left[1], scale, edit uses)
  proof pairs_are_ways(self, left, scale, old uses, halfway, uses)
  total
}

// Counts the ways to take one of `these` and one of `those`, times `scale`. It only adds to the
// `uses` of `these`.
fn Counter.add_pairs(self, these: [Int], those: [Int], scale: i128, edit uses: [i128]) -> i128 {
  proved require @is_sound(), uses.size == @sizes.size, these.all_distinct(option => option)
  proved require @are_options(these), @are_options(those)
  claim result == scale * these.sum(option => @sizes[option] * @partners(option, those))
  claim @has_added_pairs(these, those, scale, old uses, uses)

  var total = 0
  for at, option in these {
    invariant total == these[..at].sum(done => @sizes[done] * @partners(done, those))

    beside = @sizes_beside[option]
    partners = those.sum(other => Int(beside[other]))
    uses[option] += scale * partners
    total += @sizes[option] * partners
  }

  scale * total
}

// Takes each of the first slot's options in turn, and counts the rest of the slots beside it.
fn Counter.count_by_trying(self, left: [OptionsLeft], scale: i128, edit uses: [i128]) -> i128 {
  spec weights = weights_left(@sizes, left)
  proved require @can_count(left, scale, uses), left.size > 0
  claim @has_counted(left, scale, old uses, uses, result)

  var total = i128(0), rest = copy left[1..]
  for tried, option in left[0] {
    invariant total == scale * ways_by_slot(@fits, weights, left.size, left[0], tried)
    invariant every other in 0..uses.size {
      (uses[other] - (old uses)[other]) * @sizes[other]
        == scale * share(@fits, weights, left, tried, other)
    }

    for at in 0..rest.size {
      invariant every done in 0..at { @is_narrowed(rest[done], left[done + 1], option) }

      narrow(edit rest[at], left[at + 1], @sizes_beside[option])
    }

    proof rest_is_left(self, left, tried, rest)
    twins = @sizes[option]
    spec before = uses[..]
    found = @count(rest, scale * twins, edit uses)
    spec between = uses[..]
    uses[option] += found / twins
    total += found
    proof adds_its_share(self, left, tried, rest, scale, found, old uses, before, between, uses)
  }

  proof shares_add_up(self, left)
  total
}

// Sets `kept` to the options that have a size. It reuses the list and has no branch, since a large
// count spends much of its time here.
fn narrow(edit kept: OptionsLeft, options: [Int], sizes: [u32]) {
  proved require every option in options { 0 <= option < sizes.size }
  claim kept == options.filter(option => sizes[option] > 0)

  kept.grow_to(options.size, 0)
  var size = 0
  for option in options {
    kept[size] = option
    size += Int(sizes[option] > 0)
  }

  kept.truncate(size)
}

// Leaves as few slots out of the diagram as keeps it within `max_nodes`.
fn counter_for(term: Term, offered: [SectionId], slots: [SlotTwins], max_nodes: Size) -> Counter {
  proved require are_slots(term, offered, slots)
  claim result.is_sound() and result.mirrors(term, offered) and result.slot_bits.size == slots.size

  var first_in_diagram = 0
  loop {
    // This ends, since a diagram of no slots is never too large.
    return Counter.new(term, offered, slots, first_in_diagram, max_nodes) catch TooLarge(_) {
      first_in_diagram += 1
      continue
    }
  }
}

// Counts the ways to take one of `offered` from each slot.
fn count_sets(term: Term, offered: [SectionId], slots: [SlotTwins], max_nodes: Size) -> Counts {
  proved require are_slots(term, offered, slots)
  claim result.total == sets_of(term, offered, slots.size)
  claim every section in offered {
    result.by_section.get(section) is some(count)
      and count == sets_of(term, fitting(term, section, offered), slots.size - 1)
  }

  counter = counter_for(term, offered, slots, max_nodes)
  var uses = List.filled(counter.options.size, i128(0))
  every_option = List.filled_by(counter.options.size, at => Int(at))
  left = counter.slot_bits.map(bits => every_option.filter(option => bits.has(option)))
  prove weights_left(counter.sizes, left) == counter.sizes
  total = counter.count(left, 1, edit uses)
  proof sets_are_ways(term, offered, counter, offered, counter.sizes, slots.size)

  var by_section = Map<SectionId, i128>()
  for section in offered {
    option = find_option(counter.options, section)
    proof uses_are_sets(term, offered, counter, section, uses[option], slots.size)
    by_section[section] = uses[option]
  }

  Counts { total, by_section }
}

// The total is the number of complete timetables, and each section has the number that it's in.
pub spec fn Counts.are_right(self, term: Term, choices: [Choice], offered: [SectionId]) -> Bool {
  @total == timetables_with(term, choices, [], offered) and every section in offered {
    @by_section.get(section) is some(count)
      and count == timetables_with(term, choices, [section], offered)
  }
}

// Counts the timetables that have one of `offered` in each slot among them. Returns
// none if there might be too many for an i128, which takes thousands of sections in each course.
pub fn count(term: Term, offered: [SectionId], max_nodes: Size = 200_000) -> Counts? {
  // They're right for any choices that leave these sections on offer, as a Plan's do.
  claim if result is some(counts) and offered.size > 0 {
    every choices: List<Choice> {
      if are_offers(term, choices, offered) { counts.are_right(term, choices, offered) }
    }
  }

  if offered.is_empty() { return Counts {} }
  slots = slots_of(term, offered).sorted_by(slot => trying_order(term, slot))

  var bound = i128(1)
  for slot in slots { bound = try bound.checked_mul(slot.sum(twins => twins.size)) }

  counts = count_sets(term, offered, slots, max_nodes)
  prove every choices: List<Choice> {
    if are_offers(term, choices, offered) { counts.are_right(term, choices, offered) }
  } by {
    has_samples(term, offered, slots)
    combinations.timetables_are_sets(term, choices, offered, firsts(slots))
  }

  counts
}
