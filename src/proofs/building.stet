part of diagram

// Each node stands for the ways to fill some slots from the options that are left.

spec fn stands_for(nodes: [Node], puzzle: Puzzle, node: Int, left: BitSet, needed: Int) -> Bool {
  0 <= node < nodes.size
    and (node < 2 or left.has(nodes[node].option))
    and every weights: List<u32> {
      if weights.size == puzzle.fits.size {
        paths(nodes, weights, node) == ways(puzzle.fits, only(weights, left), needed)
      }
    }
}

spec fn are_in_slots(puzzle: Puzzle, left: BitSet) -> Bool {
  every option: Int {
    if left.has(option) {
      any bits in puzzle.slot_bits { bits.has(option) }
    }
  }
}

spec fn meet(puzzle: Puzzle, bits: BitSet, left: BitSet) -> Bool {
  any option in 0..puzzle.fits.size { bits.has(option) and left.has(option) }
}

spec fn slots_in(puzzle: Puzzle, left: BitSet) -> Int {
  puzzle.slot_bits.count(bits => meet(puzzle, bits, left))
}

// The key leaves out how many slots are open, since that's always how many have options left.
spec fn is_answer(nodes: [Node], puzzle: Puzzle, key: [u64], node: Int) -> Bool {
  any left: BitSet {
    left.key() == key and stands_for(nodes, puzzle, node, left, slots_in(puzzle, left))
  }
}

spec fn is_consistent(nodes: [Node], known: Map<List<u64>, u32>, puzzle: Puzzle) -> Bool {
  are_ordered(nodes) and every key, node in known { is_answer(nodes, puzzle, key, node) }
}

proof fn is_dead_end(nodes: [Node], puzzle: Puzzle, left: BitSet, needed: Int) {
  require puzzle.is_sound(),
    nodes.size >= 2,
    are_in_slots(puzzle, left),
    slots_in(puzzle, left) < needed
  claim stands_for(nodes, puzzle, dead_end, left, needed)

  open = puzzle.slot_bits.filter(bits => meet(puzzle, bits, left))
  prove every weights: List<u32> {
    if weights.size == puzzle.fits.size { ways(puzzle.fits, only(weights, left), needed) == 0 }
  } by {
    too_few_slots(puzzle.fits, only(weights, left), needed, open)
  }
}

proof fn was_known(
  nodes: [Node],
  known: Map<List<u64>, u32>,
  puzzle: Puzzle,
  left: BitSet,
  node: Int,
) {
  require is_consistent(nodes, known, puzzle),
    known.get(left.key()) is some(found) and found == node
  claim stands_for(nodes, puzzle, node, left, slots_in(puzzle, left))

  prove every other: BitSet {
    if other.key() == left.key()
        and stands_for(nodes, puzzle, node, other, slots_in(puzzle, other)) {
      stands_for(nodes, puzzle, node, left, slots_in(puzzle, left))
    }
  } by {
    stands_for_equal(nodes, puzzle, node, other, left)
  }
}

proof fn stands_for_equal(nodes: [Node], puzzle: Puzzle, node: Int, a: BitSet, b: BitSet) {
  require every option: Int { a.has(option) == b.has(option) }
  require stands_for(nodes, puzzle, node, a, slots_in(puzzle, a))
  claim stands_for(nodes, puzzle, node, b, slots_in(puzzle, b))

  count_same(puzzle.slot_bits, bits => meet(puzzle, bits, a), bits => meet(puzzle, bits, b))
}

// These are what's left after taking the first option of `left`, and after skipping it.
spec fn are_branches(
  puzzle: Puzzle,
  left: BitSet,
  option: Int,
  taken: BitSet,
  skipped: BitSet,
) -> Bool {
  0 <= option < puzzle.fits.size and left.has(option) and every other: Int {
    (other >= option or not left.has(other))
      and taken.has(other) == (left.has(other) and puzzle.fits[option].has(other))
      and skipped.has(other) == (left.has(other) and other != option)
  }
}

proof fn leaves_fewer_slots(
  puzzle: Puzzle,
  left: BitSet,
  option: Int,
  taken: BitSet,
  skipped: BitSet,
) {
  require puzzle.is_sound(),
    are_in_slots(puzzle, left),
    are_branches(puzzle, left, option, taken, skipped)
  claim are_in_slots(puzzle, taken), slots_in(puzzle, taken) < slots_in(puzzle, left)
  claim are_in_slots(puzzle, skipped), slots_in(puzzle, skipped) <= slots_in(puzzle, left)
}

proof fn stays_consistent(
  before: [Node],
  after: [Node],
  known: Map<List<u64>, u32>,
  puzzle: Puzzle,
) {
  require before.is_prefix_of(after), are_ordered(after), is_consistent(before, known, puzzle)
  claim is_consistent(after, known, puzzle)

  prove every key, node in known { is_answer(after, puzzle, key, node) } by {
    prove every left: BitSet {
      if stands_for(before, puzzle, node, left, slots_in(puzzle, left)) {
        stands_for(after, puzzle, node, left, slots_in(puzzle, left))
      }
    }
  }
}

proof fn ways_by_branch(
  puzzle: Puzzle,
  weights: [u32],
  left: BitSet,
  option: Int,
  taken: BitSet,
  skipped: BitSet,
  needed: Int,
) {
  require is_mutual(puzzle.fits),
    weights.size == puzzle.fits.size,
    are_branches(puzzle, left, option, taken, skipped)
  claim ways(puzzle.fits, only(weights, left), needed)
    == ways(puzzle.fits, only(weights, skipped), needed)
      + weights[option] * ways(puzzle.fits, only(weights, taken), needed - 1)

  (fits, all) = (puzzle.fits, only(weights, left))
  split_on(fits, all, needed, option)
  same_ways(fits, all.with_item_at(option, 0), only(weights, skipped), needed)
  same_ways(fits, only(all, fits[option]), only(weights, taken), needed - 1)
}

// `node` is a new one with both branches, or if taking the option is a dead end, the other branch.
proof fn joins(
  before: [Node],
  after: [Node],
  puzzle: Puzzle,
  option: Int,
  if_skipped: Int,
  if_taken: Int,
  node: Int,
  left: BitSet,
  taken: BitSet,
  skipped: BitSet,
  needed: Int,
) {
  require is_mutual(puzzle.fits),
    are_ordered(before),
    are_branches(puzzle, left, option, taken, skipped)
  require stands_for(before, puzzle, if_skipped, skipped, needed)
  require stands_for(before, puzzle, if_taken, taken, needed - 1)
  require before.is_prefix_of(after)
  require if if_taken == dead_end {
    after.size == before.size and node == if_skipped
  } else {
    after.size == before.size + 1
      and node == before.size
      and after[node].option == option
      and after[node].if_skipped == if_skipped
      and after[node].if_taken == if_taken
  }

  claim are_ordered(after), stands_for(after, puzzle, node, left, needed)

  prove every weights: List<u32> {
    if weights.size == puzzle.fits.size {
      paths(after, weights, node) == ways(puzzle.fits, only(weights, left), needed)
    }
  } by {
    ways_by_branch(puzzle, weights, left, option, taken, skipped, needed)
  }
}

proof fn is_solved(nodes: [Node], puzzle: Puzzle, root: Int, all: BitSet) {
  require stands_for(nodes, puzzle, root, all, puzzle.slot_bits.size)
  require every option: Int {
    all.has(option) == any bits in puzzle.slot_bits { bits.has(option) }
  }

  claim every weights: List<u32> {
    if weights.size == puzzle.fits.size and are_within(weights, puzzle.slot_bits) {
      paths(nodes, weights, root) == ways(puzzle.fits, weights, puzzle.slot_bits.size)
    }
  } by {
    same_ways(puzzle.fits, only(weights, all), weights, puzzle.slot_bits.size)
  }
}
