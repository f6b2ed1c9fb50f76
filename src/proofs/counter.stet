part of counting

// A counter tries each option of the slots that its diagram leaves out, and adds up the results.

spec fn Counter.is_sound(self) -> Bool {
  @sizes.size == @fits.size
    and @sizes_beside.size == @fits.size
    and (every at in 0..@fits.size { @sizes_beside[at] == only(@sizes, @fits[at]) })
    and @first_in_diagram <= @slot_bits.size
    and Puzzle { fits: @fits, slot_bits: @slot_bits }.is_sound()
    and @diagram.solves(Puzzle { fits: @fits, slot_bits: @slot_bits[@first_in_diagram..] })
}

// Each of the last slots has some of its own options left.
spec fn Counter.are_left(self, left: [OptionsLeft]) -> Bool {
  left.size <= @slot_bits.size and every at in 0..left.size {
    are_some_of(@fits, left[at], @slot_bits[@slot_bits.size - left.size + at])
  }
}

// The sizes of the options that are left, and 0 for the rest.
spec fn weights_left(sizes: [u32], left: [OptionsLeft]) -> [u32] {
  opaque

  claim result.size == sizes.size
  claim every at in 0..sizes.size {
    result[at] == if is_left(left, at) { sizes[at] } else { 0 }
  }

  range_list(0, sizes.size).map(at => if is_left(left, at) { sizes[at] } else { 0 })
}

spec fn is_left(left: [OptionsLeft], option: Int) -> Bool {
  any options in left { options.has(option) }
}

// The ways that take `option`, among those that take one of the first `end` of the first slot's.
spec fn share(fits: [BitSet], weights: [u32], left: [OptionsLeft], end: Int, option: Int) -> Int {
  if left.size == 0 or not 0 <= option < weights.size { return 0 }
  ways_by_slot(fits, weights, left.size, left[0], end)
    - ways_by_slot(fits, weights.with_item_at(option, 0), left.size, left[0], end)
}

proof fn are_in_open_slots(counter: Counter, left: [OptionsLeft]) {
  spec open = counter.slot_bits[counter.slot_bits.size - left.size..]

  require counter.is_sound(), counter.are_left(left)

  claim are_within(weights_left(counter.sizes, left), open)
}

proof fn has_no_way(counter: Counter, left: [OptionsLeft]) {
  spec fits = counter.fits
  spec weights = weights_left(counter.sizes, left)

  require counter.is_sound(), counter.are_left(left), any options in left { options.size == 0 }

  claim ways(fits, weights, left.size) == 0
  claim every option in 0..fits.size { ways(fits, weights.with_item_at(option, 0), left.size) == 0 }

  empty = left.find_where(options => options.size == 0) else return
  open = counter.slot_bits[counter.slot_bits.size - left.size..]
  fewer = open.without(empty)
  prove every at in 0..left.size {
    at == empty or are_some_of(fits, left[at], fewer[if at < empty { at } else { at - 1 }])
  }

  prove are_exclusive(fits, fewer) and are_within(weights, fewer)
  prove every option in 0..fits.size {
    ways(fits, weights.with_item_at(option, 0), left.size) == 0
  } by {
    too_few_slots(fits, weights.with_item_at(option, 0), left.size, fewer)
  }
}

// `kept` has those of the options that can be taken along with `taken`.
spec fn Counter.is_narrowed(self, kept: [Int], options: [Int], taken: Int) -> Bool {
  0 <= taken < @fits.size and kept.all_distinct(option => option) and every option: Int {
    kept.has(option)
      == (options.has(option) and @fits[taken].has(option) and (@sizes.get(option) else 0) > 0)
  }
}

// `rest` is what the other slots have left, once the first has given the option at `tried`.
spec fn is_rest(counter: Counter, left: [OptionsLeft], tried: Int, rest: [OptionsLeft]) -> Bool {
  counter.are_left(left)
    and rest.size == left.size - 1
    and 0 <= tried < left[0].size
    and every at in 0..rest.size { counter.is_narrowed(rest[at], left[at + 1], left[0][tried]) }
}

proof fn rest_is_left(counter: Counter, left: [OptionsLeft], tried: Int, rest: [OptionsLeft]) {
  require counter.is_sound(), is_rest(counter, left, tried, rest)
  claim counter.are_left(rest)
}

proof fn weights_left_after(
  counter: Counter,
  left: [OptionsLeft],
  tried: Int,
  rest: [OptionsLeft],
) {
  spec beside = counter.fits[left[0][tried]]

  require counter.is_sound(), is_rest(counter, left, tried, rest)

  claim every at in 0..counter.fits.size {
    weights_left(counter.sizes, rest)[at] == only(weights_left(counter.sizes, left), beside)[at]
  }
}

// How one option's share grows when the first slot's next option is tried.
proof fn next_share(
  counter: Counter,
  left: [OptionsLeft],
  tried: Int,
  rest: [OptionsLeft],
  other: Int,
) {
  spec fits = counter.fits
  spec weights = weights_left(counter.sizes, left)
  spec later = weights_left(counter.sizes, rest)
  spec option = left[0][tried]

  require counter.is_sound(), is_rest(counter, left, tried, rest), 0 <= other < fits.size

  claim ways_with(fits, weights, left.size, option)
    == counter.sizes[option] * ways(fits, later, rest.size)
  claim share(fits, weights, left, tried + 1, other) - share(fits, weights, left, tried, other)
    == counter.sizes[option] * (
      ways(fits, later, rest.size)
        - if other == option { 0 } else { ways(fits, later.with_item_at(other, 0), rest.size) }
    )
  claim ways(fits, later.with_item_at(option, 0), rest.size) == ways(fits, later, rest.size)

  weights_left_after(counter, left, tried, rest)
  same_ways(fits, later.with_item_at(option, 0), later, rest.size)
  same_ways(
    fits,
    only(weights.with_item_at(other, 0), fits[option]),
    later.with_item_at(other, 0),
    rest.size,
  )
}

// `start`, `before`, `between` and `after` are the uses at the start of the count, on each side of
// counting the rest, and once the option's own have been added.
proof fn adds_its_share(
  counter: Counter,
  left: [OptionsLeft],
  tried: Int,
  rest: [OptionsLeft],
  scale: Int,
  found: Int,
  start: [i128],
  before: [i128],
  between: [i128],
  after: [i128],
) {
  spec fits = counter.fits
  spec sizes = counter.sizes
  spec weights = weights_left(sizes, left)
  spec later = weights_left(sizes, rest)
  spec option = left[0][tried]

  require counter.is_sound(), is_rest(counter, left, tried, rest), sizes[option] > 0
  require start.size == sizes.size,
    before.size == sizes.size,
    between.size == sizes.size,
    after.size == sizes.size
  require found == scale * sizes[option] * ways(fits, later, rest.size)
  require every other in 0..sizes.size {
    (before[other] - start[other]) * sizes[other]
        == scale * share(fits, weights, left, tried, other)
      and (between[other] - before[other]) * sizes[other]
        == scale * sizes[option]
          * (ways(fits, later, rest.size) - ways(fits, later.with_item_at(other, 0), rest.size))
      and after[other] == between[other] + if other == option { found / sizes[option] } else { 0 }
  }

  claim found == scale * ways_with(fits, weights, left.size, option) by {
    next_share(counter, left, tried, rest, option)
  }

  claim every other in 0..sizes.size {
    (after[other] - start[other]) * sizes[other]
      == scale * share(fits, weights, left, tried + 1, other)
  } by {
    next_share(counter, left, tried, rest, other)
    prove found / sizes[option] == scale * ways(fits, later, rest.size)
  }
}

proof fn shares_add_up(counter: Counter, left: [OptionsLeft]) {
  spec fits = counter.fits
  spec weights = weights_left(counter.sizes, left)

  require counter.is_sound(), counter.are_left(left), left.size > 0

  claim ways_by_slot(fits, weights, left.size, left[0], left[0].size)
    == ways(fits, weights, left.size)
  claim every option in 0..fits.size {
    share(fits, weights, left, left[0].size, option)
      == ways(fits, weights, left.size) - ways(fits, weights.with_item_at(option, 0), left.size)
  }

  at = counter.slot_bits.size - left.size
  (first, others) = (counter.slot_bits[at], counter.slot_bits[at + 1..])
  split_on_slot(fits, weights, first, left[0], others)
  prove every option in 0..fits.size {
    ways_by_slot(fits, weights.with_item_at(option, 0), left.size, left[0], left[0].size)
      == ways(fits, weights.with_item_at(option, 0), left.size)
  } by {
    split_on_slot(fits, weights.with_item_at(option, 0), first, left[0], others)
  }
}
