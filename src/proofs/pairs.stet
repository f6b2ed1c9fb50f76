part of counting

// With two slots left, an option is in a way for each partner that it has in the other slot.

spec fn Counter.are_options(self, options: [Int]) -> Bool {
  every option in options { 0 <= option < @sizes.size }
}

spec fn total_weight(weights: [u32], options: [Int]) -> Int {
  options.sum(option => Int(weights.get(option) else 0))
}

spec fn Counter.partners(self, option: Int, others: [Int]) -> Int {
  if 0 <= option < @sizes_beside.size { total_weight(@sizes_beside[option], others) } else { 0 }
}

spec fn Counter.has_added_pairs(
  self,
  these: [Int],
  those: [Int],
  scale: Int,
  before: [i128],
  after: [i128],
) -> Bool {
  after.size == before.size and every option in 0..after.size {
    after[option] - before[option]
      == if these.has(option) { scale * @partners(option, those) } else { 0 }
  }
}

// The ways to take just one option are the sum of their weights.
proof fn ways_to_take_one(fits: [BitSet], weights: [u32], sizes: [u32], options: [Int]) {
  require is_mutual(fits), weights.size == fits.size, sizes.size == fits.size
  require options.all_distinct(option => option),
    every option in options { 0 <= option < fits.size }
  require every at in 0..fits.size {
    weights[at] == if options.has(at) { sizes[at] } else { 0 }
  }

  claim ways(fits, weights, 1) == total_weight(sizes, options)
  decreases options.size

  if options.size == 0 {
    too_few_slots(fits, weights, 1, [])
    return
  }

  (last, rest) = (options[options.size - 1], options[..options.size - 1])
  split_on(fits, weights, 1, last)
  ways_to_take_one(fits, weights.with_item_at(last, 0), sizes, rest)
}

// `side` is the slot that has the option.
proof fn ways_with_partners(counter: Counter, left: [OptionsLeft], side: Int, option: Int) {
  spec fits = counter.fits
  spec weights = weights_left(counter.sizes, left)

  require counter.is_sound(), counter.are_left(left), left.size == 2, 0 <= side < 2
  require left[side].has(option)

  claim ways_with(fits, weights, 2, option)
    == counter.sizes[option] * counter.partners(option, left[1 - side])
  claim counter.partners(option, left[side]) == 0

  ways_to_take_one(fits, only(weights, fits[option]), counter.sizes_beside[option], left[1 - side])
}

proof fn pairs_up_to(counter: Counter, left: [OptionsLeft], end: Int) {
  require counter.is_sound(), counter.are_left(left), left.size == 2, 0 <= end <= left[0].size
  claim ways_by_slot(counter.fits, weights_left(counter.sizes, left), 2, left[0], end)
    == left[0][..end].sum(option => counter.sizes[option] * counter.partners(option, left[1]))
  decreases end

  if end > 0 {
    pairs_up_to(counter, left, end - 1)
    ways_with_partners(counter, left, 0, left[0][end - 1])
  }
}

// `start`, `halfway` and `after` are the uses before, between and after the two slots' turns.
proof fn pairs_are_ways(
  counter: Counter,
  left: [OptionsLeft],
  scale: Int,
  start: [i128],
  halfway: [i128],
  after: [i128],
) {
  spec fits = counter.fits
  spec weights = weights_left(counter.sizes, left)

  require counter.is_sound(), counter.are_left(left), left.size == 2, start.size == fits.size
  require counter.has_added_pairs(left[1], left[0], scale, start, halfway)
  require counter.has_added_pairs(left[0], left[1], scale, halfway, after)

  claim ways(fits, weights, 2)
      == left[0].sum(option => counter.sizes[option] * counter.partners(option, left[1])) by {
    shares_add_up(counter, left)
    pairs_up_to(counter, left, left[0].size)
  }

  claim every option in 0..fits.size {
    (after[option] - start[option]) * counter.sizes[option]
      == scale * (ways(fits, weights, 2) - ways(fits, weights.with_item_at(option, 0), 2))
  } by {
    split_on(fits, weights, 2, option)
    if left[0].has(option) { ways_with_partners(counter, left, 0, option) }
    if left[1].has(option) { ways_with_partners(counter, left, 1, option) }
  }
}
