// What it means to count the ways to take some options, so that every two of them fit.
part proofs/puzzle

import bitset { BitSet }

// Options are numbered in the order that they're decided. The diagram is small if those that don't
// fit are near each other.
pub data Puzzle {
  // For each option, the options in other slots that fit with it.
  fits: List<BitSet>,
  // For each slot, the options that could fill it.
  slot_bits: List<BitSet>,
}

// Fitting is mutual, and no option fits with itself.
pub spec fn is_mutual(fits: [BitSet]) -> Bool {
  every a in 0..fits.size {
    not fits[a].has(a) and every b in 0..fits.size { fits[a].has(b) == fits[b].has(a) }
  }
}

// No two options of a slot fit.
pub spec fn are_exclusive(fits: [BitSet], slot_bits: [BitSet]) -> Bool {
  every bits in slot_bits {
    every a in 0..fits.size {
      every b in 0..fits.size { not (bits.has(a) and bits.has(b) and fits[a].has(b)) }
    }
  }
}

pub spec fn Puzzle.is_sound(self) -> Bool {
  is_mutual(@fits) and are_exclusive(@fits, @slot_bits) and every bits in @slot_bits {
    every option: Int {
      if bits.has(option) { 0 <= option < @fits.size }
    }
  }
}

// An option's weight is the number of ways to take it. This sets all but `kept` to 0.
pub spec fn only(weights: [u32], kept: BitSet) -> [u32] {
  opaque

  claim result.size == weights.size
  claim every at in 0..weights.size {
    result[at] == if kept.has(at) { weights[at] } else { 0 }
  }

  range_list(0, weights.size).map(at => if kept.has(at) { weights[at] } else { 0 })
}

// The number of ways to take `needed` options that all fit together.
pub spec fn ways(fits: [BitSet], weights: [u32], needed: Int) -> Int {
  ways_below(fits, weights, weights.size, needed)
}

// The same, for the options below `end`. The last of them is either skipped or taken.
spec fn ways_below(fits: [BitSet], weights: [u32], end: Int, needed: Int) -> Int {
  claim if needed < 0 { result == 0 }

  if needed == 0 { return 1 }
  if not 0 < end <= min(weights.size, fits.size) { return 0 }
  last = end - 1
  ways_below(fits, weights, last, needed)
    + weights[last] * ways_below(fits, only(weights, fits[last]), last, needed - 1)
}

// The number of those ways that take `option`.
pub spec fn ways_with(fits: [BitSet], weights: [u32], needed: Int, option: Int) -> Int {
  if not 0 <= option < min(weights.size, fits.size) { return 0 }
  weights[option] * ways(fits, only(weights, fits[option]), needed - 1)
}

// Every option that can be taken is in one of the slots.
pub spec fn are_within(weights: [u32], slot_bits: [BitSet]) -> Bool {
  every at in 0..weights.size {
    weights[at] == 0 or any bits in slot_bits { bits.has(at) }
  }
}
