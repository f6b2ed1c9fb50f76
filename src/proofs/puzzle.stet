part of puzzle

proof fn same_below(fits: [BitSet], a: [u32], b: [u32], end: Int, needed: Int) {
  require 0 <= end <= a.size, a.size == fits.size, b.size == fits.size
  require every at in 0..end { a[at] == b[at] }
  claim ways_below(fits, a, end, needed) == ways_below(fits, b, end, needed)
  decreases end

  if end > 0 {
    same_below(fits, a, b, end - 1, needed)
    same_below(fits, only(a, fits[end - 1]), only(b, fits[end - 1]), end - 1, needed - 1)
  }
}

pub proof fn same_ways(fits: [BitSet], a: [u32], b: [u32], needed: Int) {
  require a.size == fits.size, b.size == fits.size, every at in 0..a.size { a[at] == b[at] }
  claim ways(fits, a, needed) == ways(fits, b, needed)
}

proof fn split_below(fits: [BitSet], weights: [u32], end: Int, needed: Int, option: Int) {
  require is_mutual(fits), weights.size == fits.size, 0 <= option < end <= weights.size
  claim ways_below(fits, weights, end, needed)
    == ways_below(fits, weights.with_item_at(option, 0), end, needed)
      + weights[option] * ways_below(fits, only(weights, fits[option]), end, needed - 1)
  decreases end

  last = end - 1
  (skipped, taken) = (weights.with_item_at(option, 0), only(weights, fits[option]))
  if needed <= 0 { return }
  prove ways_below(fits, taken, end, needed - 1)
    == ways_below(fits, taken, last, needed - 1)
      + taken[last] * ways_below(fits, only(taken, fits[last]), last, needed - 2)
  prove ways_below(fits, skipped, end, needed)
    == ways_below(fits, skipped, last, needed)
      + skipped[last] * ways_below(fits, only(skipped, fits[last]), last, needed - 1)
  if option != last {
    after_last = only(weights, fits[last])
    split_below(fits, weights, last, needed, option)
    split_below(fits, after_last, last, needed - 1, option)
    same_below(
      fits,
      after_last.with_item_at(option, 0),
      only(skipped, fits[last]),
      last,
      needed - 1,
    )
    same_below(fits, only(after_last, fits[option]), only(taken, fits[last]), last, needed - 2)
    prove weights[last] * after_last[option] == weights[option] * taken[last]
  }
}

// Options can be decided in any order: each way either skips this one or takes it.
pub proof fn split_on(fits: [BitSet], weights: [u32], needed: Int, option: Int) {
  require is_mutual(fits), weights.size == fits.size, 0 <= option < weights.size
  claim ways(fits, weights, needed)
    == ways(fits, weights.with_item_at(option, 0), needed)
      + ways_with(fits, weights, needed, option)

  split_below(fits, weights, weights.size, needed, option)
}

proof fn too_few_below(fits: [BitSet], weights: [u32], end: Int, needed: Int, slot_bits: [BitSet]) {
  require are_exclusive(fits, slot_bits), are_within(weights, slot_bits), slot_bits.size < needed
  require 0 <= end <= weights.size, weights.size == fits.size
  claim ways_below(fits, weights, end, needed) == 0
  decreases end

  if end == 0 { return }
  last = end - 1
  too_few_below(fits, weights, last, needed, slot_bits)
  if weights[last] == 0 { return }
  rest = slot_bits.filter(bits => not bits.has(last))
  too_few_below(fits, only(weights, fits[last]), last, needed - 1, rest)
}

// A slot gives at most one option, so there's no way to take more options than there are slots.
pub proof fn too_few_slots(fits: [BitSet], weights: [u32], needed: Int, slot_bits: [BitSet]) {
  require are_exclusive(fits, slot_bits), are_within(weights, slot_bits), slot_bits.size < needed
  require weights.size == fits.size
  claim ways(fits, weights, needed) == 0

  too_few_below(fits, weights, weights.size, needed, slot_bits)
}

// The ways that take one of the first `end` of a slot's options.
pub spec fn ways_by_slot(
  fits: [BitSet],
  weights: [u32],
  needed: Int,
  options: [Int],
  end: Int,
) -> Int {
  decreases end

  if not 0 < end <= options.size { return 0 }
  ways_by_slot(fits, weights, needed, options, end - 1)
    + ways_with(fits, weights, needed, options[end - 1])
}

// These are some of the slot's options, each of them once.
pub spec fn are_some_of(fits: [BitSet], options: [Int], bits: BitSet) -> Bool {
  options.all_distinct(option => option)
    and every option in options { 0 <= option < fits.size and bits.has(option) }
}

// `left` is `weights` without the first `end` of the options.
proof fn split_up_to(
  fits: [BitSet],
  weights: [u32],
  left: [u32],
  needed: Int,
  bits: BitSet,
  options: [Int],
  end: Int,
) {
  require is_mutual(fits), are_exclusive(fits, [bits]), are_some_of(fits, options, bits)
  require weights.size == fits.size, left.size == fits.size, 0 <= end <= options.size
  require every at in 0..fits.size {
    left[at] == if options[..end].has(at) { 0 } else { weights[at] }
  }

  claim ways(fits, weights, needed)
    == ways(fits, left, needed) + ways_by_slot(fits, weights, needed, options, end)
  decreases end

  if end == 0 {
    same_ways(fits, weights, left, needed)
    return
  }

  last = options[end - 1]
  before = left.with_item_at(last, weights[last])
  split_up_to(fits, weights, before, needed, bits, options, end - 1)
  split_on(fits, before, needed, last)
  same_ways(fits, before.with_item_at(last, 0), left, needed)
  same_ways(fits, only(before, fits[last]), only(weights, fits[last]), needed - 1)
}

// Each way to fill the slots takes just one of the options that the first has left.
pub proof fn split_on_slot(
  fits: [BitSet],
  weights: [u32],
  first: BitSet,
  options: [Int],
  others: [BitSet],
) {
  require is_mutual(fits), are_exclusive(fits, [first]), are_exclusive(fits, others)
  require weights.size == fits.size, are_some_of(fits, options, first)
  require every at in 0..weights.size {
    weights[at] == 0 or options.has(at) or any bits in others { bits.has(at) }
  }

  claim ways(fits, weights, others.size + 1)
    == ways_by_slot(fits, weights, others.size + 1, options, options.size)

  left = range_list(0, fits.size).map(at => if options.has(at) { 0 } else { weights[at] })
  split_up_to(fits, weights, left, others.size + 1, first, options, options.size)
  too_few_slots(fits, left, others.size + 1, others)
}
