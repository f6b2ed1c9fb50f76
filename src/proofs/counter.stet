part of counting

// A counter tries each option of the groups that its diagram leaves out, and adds up the results.

spec fn Counter.is_sound(self) -> Bool {
  @sizes.size == @fits.size
    and @left_out <= @groups.size
    and Puzzle { fits: @fits, groups: @groups }.is_sound()
    and @diagram.solves(Puzzle { fits: @fits, groups: @groups[@left_out..] })
}

// The ways that take `option`, among those that take one of the first group's options below `end`.
spec fn share(fits: [BitSet], weights: [u32], open: [BitSet], end: Int, option: Int) -> Int {
  if open.size == 0 or not 0 <= option < weights.size { return 0 }
  ways_by_group(fits, weights, open.size, open[0], end)
    - ways_by_group(fits, weights.with_item_at(option, 0), open.size, open[0], end)
}

proof fn has_no_way(counter: Counter, first: Int, left: BitSet) {
  spec fits = counter.fits
  spec weights = only(counter.sizes, left)
  spec open = counter.groups[first..]

  require counter.is_sound(), 0 <= first <= counter.left_out, are_within(weights, open)
  require any group in open {
    every option in 0..fits.size { not (group.has(option) and left.has(option)) }
  }

  claim ways(fits, weights, open.size) == 0
  claim every option in 0..fits.size { ways(fits, weights.with_item_at(option, 0), open.size) == 0 }

  fewer =
    open.filter(group => any option in 0..fits.size { group.has(option) and left.has(option) })
  prove are_exclusive(fits, fewer) and are_within(weights, fewer) and fewer.size < open.size
  prove every option in 0..fits.size {
    ways(fits, weights.with_item_at(option, 0), open.size) == 0
  } by {
    too_few_groups(fits, weights.with_item_at(option, 0), open.size, fewer)
  }
}

spec fn is_rest(counter: Counter, first: Int, left: BitSet, option: Int, rest: BitSet) -> Bool {
  0 <= first < counter.groups.size
    and 0 <= option < counter.fits.size
    and counter.groups[first].has(option)
    and left.has(option)
    and every other: Int {
      rest.has(other) == (left.has(other) and counter.fits[option].has(other))
    }
}

// How one option's share grows when the first group's next option is tried.
proof fn next_share(
  counter: Counter,
  first: Int,
  left: BitSet,
  option: Int,
  rest: BitSet,
  other: Int,
) {
  spec fits = counter.fits
  spec weights = only(counter.sizes, left)
  spec open = counter.groups[first..]
  spec later = only(counter.sizes, rest)

  require counter.is_sound(), is_rest(counter, first, left, option, rest), 0 <= other < fits.size

  claim ways_with(fits, weights, open.size, option)
    == counter.sizes[option] * ways(fits, later, open.size - 1)
  claim share(fits, weights, open, option + 1, other) - share(fits, weights, open, option, other)
    == counter.sizes[option] * (
      ways(fits, later, open.size - 1)
        - if other == option { 0 } else { ways(fits, later.with_item_at(other, 0), open.size - 1) }
    )
  claim ways(fits, later.with_item_at(option, 0), open.size - 1) == ways(fits, later, open.size - 1)

  same_ways(fits, only(weights, fits[option]), later, open.size - 1)
  same_ways(
    fits,
    only(weights.with_item_at(other, 0), fits[option]),
    later.with_item_at(other, 0),
    open.size - 1,
  )
}

// `start`, `before`, `between` and `after` are the uses at the start of the count, on each side of
// counting the rest, and once the option's own have been added.
proof fn adds_its_share(
  counter: Counter,
  first: Int,
  left: BitSet,
  option: Int,
  rest: BitSet,
  scale: Int,
  found: Int,
  start: [i128],
  before: [i128],
  between: [i128],
  after: [i128],
) {
  spec fits = counter.fits
  spec sizes = counter.sizes
  spec open = counter.groups[first..]
  spec weights = only(sizes, left)
  spec later = only(sizes, rest)

  require counter.is_sound(), is_rest(counter, first, left, option, rest), sizes[option] > 0
  require start.size == sizes.size,
    before.size == sizes.size,
    between.size == sizes.size,
    after.size == sizes.size
  require found == scale * sizes[option] * ways(fits, later, open.size - 1)
  require every other in 0..sizes.size {
    (before[other] - start[other]) * sizes[other]
        == scale * share(fits, weights, open, option, other)
      and (between[other] - before[other]) * sizes[other]
        == scale * sizes[option] * (
          ways(fits, later, open.size - 1) - ways(fits, later.with_item_at(other, 0), open.size - 1)
        )
      and after[other] == between[other] + if other == option { found / sizes[option] } else { 0 }
  }

  claim found == scale * ways_with(fits, weights, open.size, option) by {
    next_share(counter, first, left, option, rest, option)
  }

  claim every other in 0..sizes.size {
    (after[other] - start[other]) * sizes[other]
      == scale * share(fits, weights, open, option + 1, other)
  } by {
    next_share(counter, first, left, option, rest, other)
    prove found / sizes[option] == scale * ways(fits, later, open.size - 1)
  }
}

proof fn shares_add_up(counter: Counter, first: Int, weights: [u32]) {
  spec fits = counter.fits
  spec open = counter.groups[first..]

  require counter.is_sound(),
    0 <= first < counter.left_out,
    weights.size == fits.size,
    are_within(weights, open)

  claim ways_by_group(fits, weights, open.size, open[0], fits.size)
      == ways(fits, weights, open.size) by {
    split_on_group(fits, weights, open)
  }

  claim every option in 0..fits.size {
    share(fits, weights, open, fits.size, option)
      == ways(fits, weights, open.size) - ways(fits, weights.with_item_at(option, 0), open.size)
  } by {
    split_on_group(fits, weights.with_item_at(option, 0), open)
  }
}
