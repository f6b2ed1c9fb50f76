// Counts the ways to take one option from each of some slots, so that every two of them fit.
//
// It uses a zero-suppressed decision diagram. Each node takes an option or skips it, and paths that
// leave the same options behind them share a node, so billions of paths can fit in a few thousand.
part proofs/building, proofs/flow

import bitset { BitSet }
import ./puzzle { Puzzle, are_within, is_mutual, only, same_ways, split_on, too_few_slots, ways }

// The first two nodes are where paths end.
const dead_end = 0
const complete = 1

// A node comes after the two that it leads to.
type Node { option: u32, if_skipped: u32, if_taken: u32 }

pub type Diagram { nodes: List<Node>, root: u32 }

// The number of paths from a node to `complete`, where an option can be taken in its weight of
// ways.
spec fn paths(nodes: [Node], weights: [u32], at: Int) -> Int {
  decreases at

  if at == complete { return 1 }
  if not 2 <= at < nodes.size { return 0 }
  node = nodes[at]
  if node.if_skipped >= at or node.if_taken >= at { return 0 }
  paths(nodes, weights, node.if_skipped)
    + node_weight(weights, node) * paths(nodes, weights, node.if_taken)
}

spec fn node_weight(weights: [u32], node: Node) -> Int { weights.get(node.option) else 0 }

// A node leads to earlier nodes, for later options.
spec fn are_ordered(nodes: [Node]) -> Bool {
  nodes.size >= 2 and every at in 2..nodes.size {
    leads_on(nodes, at, nodes[at].if_skipped) and leads_on(nodes, at, nodes[at].if_taken)
  }
}

spec fn leads_on(nodes: [Node], from: Int, to: Int) -> Bool {
  0 <= to < from < nodes.size and (to < 2 or nodes[to].option > nodes[from].option)
}

pub spec fn Diagram.is_ordered(self) -> Bool { are_ordered(@nodes) and @root < @nodes.size }

pub spec fn Diagram.paths(self, weights: [u32]) -> Int { paths(@nodes, weights, @root) }

// Whatever the weights, there's a path for each way to take an option from every slot.
pub spec fn Diagram.solves(self, puzzle: Puzzle) -> Bool {
  @is_ordered() and every weights: List<u32> {
    if weights.size == puzzle.fits.size and are_within(weights, puzzle.slot_bits) {
      @paths(weights) == ways(puzzle.fits, weights, puzzle.slot_bits.size)
    }
  }
}

pub type TooLarge {}

type Builder { nodes: List<Node>, known: Map<List<u64>, u32> = Map(), max_nodes: Size }

fn count_slots_in(puzzle: Puzzle, left: BitSet) -> Size {
  proved require puzzle.is_sound()
  claim result == slots_in(puzzle, left)

  puzzle.slot_bits.count(bits => bits.has_any(left))
}

// Returns the node for the ways to fill `open_slots` slots from the options that are `left`.
fn Builder.node_for(edit self, puzzle: Puzzle, take left: BitSet, open_slots: Int) -> u32
    fails TooLarge {
  proved require puzzle.is_sound(), is_consistent(@nodes, @known, puzzle)
  proved require are_in_slots(puzzle, left), slots_in(puzzle, left) <= open_slots
  claim if succeeds {
    is_consistent(@nodes, @known, puzzle) and (old @nodes).is_prefix_of(@nodes)
  }

  claim if succeeds { stands_for(@nodes, puzzle, result, old left, open_slots) }

  if count_slots_in(puzzle, left) < open_slots {
    proof is_dead_end(@nodes, puzzle, left, open_slots)
    return dead_end
  }

  option = left.first_from(0) else return complete

  if @known.get(left.key()) is some(node) {
    proof was_known(@nodes, @known, puzzle, left, node)
    return node
  }

  if @known.size >= @max_nodes { fail TooLarge {} }

  var after_taking = copy left, after_skipping = copy left
  after_taking.retain_all(puzzle.fits[option])
  after_skipping.remove(option)
  proof leaves_fewer_slots(puzzle, left, option, after_taking, after_skipping)
  spec (taken, skipped) = (after_taking, after_skipping)
  if_taken = @node_for(puzzle, after_taking, open_slots - 1)
  if_skipped = @node_for(puzzle, after_skipping, open_slots)
  spec before = @nodes

  var node = if_skipped
  if if_taken != dead_end {
    node = u32(@nodes.size)
    @nodes.push(Node { option: u32(option), if_skipped, if_taken })
  }

  proof joins(
    before, @nodes, puzzle, option, if_skipped, if_taken, node, left, taken, skipped, open_slots,
  )
  proof stays_consistent(before, @nodes, @known, puzzle)
  @known[copy left.key()] = node
  node
}

// Fails if it would take more than about `max_nodes`.
pub fn Diagram.new(puzzle: Puzzle, max_nodes: Size) -> Diagram {
  proved require puzzle.is_sound()
  claim if succeeds { result.solves(puzzle) }

  var every_option = BitSet.new()
  for bits in puzzle.slot_bits { every_option.add_all(bits) }

  ending = Node { option: 0, if_skipped: dead_end, if_taken: dead_end }
  var builder = Builder { nodes: [ending, ending], max_nodes }
  spec all = every_option

  root = builder.node_for(puzzle, every_option, puzzle.slot_bits.size)
  proof is_solved(builder.nodes, puzzle, root, all)
  Diagram { nodes: take builder.nodes, root }
}

pub fn Diagram.size(self) -> Size { @nodes.size }

// Returns `scale` times the number of paths from the root to each node but `dead_end`.
fn Diagram.ways_to(self, weights: [u32], scale: i128) -> List<i128> {
  proved require @is_ordered(), scale >= 0
  claim has_flowed(@nodes, weights, @root, scale, result, 2)

  var ways_to = List.filled(@nodes.size, i128(0))
  ways_to[@root] = scale
  proof start_flow(@nodes, weights, @root, scale, ways_to)
  for at in reverse 2..@nodes.size {
    // No path is lost or doubled on its way down.
    invariant has_flowed(@nodes, weights, @root, scale, ways_to, at)

    spec before = ways_to
    arrived = ways_to[at]
    if arrived != 0 {
      node = @nodes[at]

      // There can be more ways to a dead end than to fill the slots, and too many for an i128.
      if node.if_skipped != dead_end { ways_to[node.if_skipped] += arrived }
      ways_to[node.if_taken] += arrived * weights[node.option]
    }

    proof pass_flow_on(@nodes, weights, @root, scale, before, ways_to, at)
  }

  ways_to
}

// Returns the number of ways, where each option can be taken in `weights[option]` ways of its own,
// which may be 0. For each option, it adds `scale` times the ways to fill the other slots to
// `uses`.
pub fn Diagram.count(self, weights: [u32], scale: i128, edit uses: [i128]) -> i128 {
  proved require @is_ordered(), scale >= 0, uses.size == weights.size
  claim result == scale * @paths(weights)
  claim every option, weight in weights {
    added = uses[option] - (old uses)[option]
    if weight == 0 {
      added == 0
    } else {
      added * weight == scale * (@paths(weights) - @paths(weights.with_item_at(option, 0)))
    }
  }

  ways_to = @ways_to(weights, scale)
  var ways_from = List.filled(@nodes.size, i128(0))
  ways_from[complete] = 1
  for at in 2..@nodes.size {
    invariant every done in 0..at {
      if done < 2 or ways_to[done] != 0 { ways_from[done] == paths(@nodes, weights, done) }
    }

    invariant every option, weight in weights {
      uses[option] - (old uses)[option]
        == if weight == 0 {
          0
        } else {
          flow_by(@nodes, weights, ways_to, option, 2)
            - flow_by(@nodes, weights, ways_to, option, at)
        }
    }

    if ways_to[at] == 0 { continue }
    node = @nodes[at]
    ways_from[at] = ways_from[node.if_skipped]
    if weights[node.option] == 0 { continue }
    ways_from[at] += ways_from[node.if_taken] * weights[node.option]
    uses[node.option] += ways_to[at] * ways_from[node.if_taken]
  }

  proof end_flow(@nodes, weights, @root, scale, ways_to)
  ways_to[complete]
}
