part of diagram

// Counting sends paths down from the root, a node at a time. `ways_to` has how many have reached
// each node, and the nodes from `at` on have passed theirs on.

// The complete paths that will come of those that wait at the nodes below `at`.
spec fn waiting(nodes: [Node], weights: [u32], ways_to: [i128], at: Int) -> Int {
  if not 0 < at <= ways_to.size { return 0 }
  waiting(nodes, weights, ways_to, at - 1) + ways_to[at - 1] * paths(nodes, weights, at - 1)
}

// The complete paths that take `option`, in one of its ways, at a node from `at` on.
spec fn flow_by(nodes: [Node], weights: [u32], ways_to: [i128], option: Int, at: Int) -> Int {
  decreases nodes.size - at

  if not 0 <= at < min(nodes.size, ways_to.size) { return 0 }
  later = flow_by(nodes, weights, ways_to, option, at + 1)
  if nodes[at].option != option { return later }
  later + ways_to[at] * paths(nodes, weights, nodes[at].if_taken)
}

// With `option` ruled out, just the paths that have already taken it would be too many.
spec fn accounts_for(
  nodes: [Node],
  weights: [u32],
  root: Int,
  scale: Int,
  ways_to: [i128],
  at: Int,
  option: Int,
) -> Bool {
  opaque
  if not 0 <= option < weights.size { return true }
  without = weights.with_item_at(option, 0)
  waiting(nodes, without, ways_to, at)
    == scale * paths(nodes, without, root)
      + weights[option] * flow_by(nodes, weights, ways_to, option, at)
}

// Each node from `at` on that was reached has reached those that it leads to.
spec fn has_reached(nodes: [Node], weights: [u32], ways_to: [i128], at: Int) -> Bool {
  ways_to.size == nodes.size
    and 2 <= at
    and (every count in ways_to { count >= 0 })
    and every done in at..nodes.size {
      node = nodes[done]
      if ways_to[done] > 0 {
        (node.if_skipped == dead_end or (ways_to.get(node.if_skipped) else 0) > 0)
          and (node_weight(weights, node) == 0 or (ways_to.get(node.if_taken) else 0) > 0)
      }
    }
}

// No path has been lost or doubled so far.
spec fn has_flowed(
  nodes: [Node],
  weights: [u32],
  root: Int,
  scale: Int,
  ways_to: [i128],
  at: Int,
) -> Bool {
  has_reached(nodes, weights, ways_to, at)
    and waiting(nodes, weights, ways_to, at) == scale * paths(nodes, weights, root)
    and every option in 0..weights.size {
      accounts_for(nodes, weights, root, scale, ways_to, at, option)
    }
}

proof fn only_the_root_waits(nodes: [Node], weights: [u32], root: Int, ways_to: [i128], at: Int) {
  require 0 <= root < ways_to.size, 0 <= at <= ways_to.size
  require every other, count in ways_to { other == root or count == 0 }
  claim waiting(nodes, weights, ways_to, at)
    == if root < at { ways_to[root] * paths(nodes, weights, root) } else { 0 }
  decreases at

  if at > 0 { only_the_root_waits(nodes, weights, root, ways_to, at - 1) }
}

proof fn start_flow(nodes: [Node], weights: [u32], root: Int, scale: Int, ways_to: [i128]) {
  require ways_to.size == nodes.size >= 2, 0 <= root < nodes.size, scale >= 0
  require every at, ways in ways_to {
    ways == if at == root { scale } else { 0 }
  }

  claim has_flowed(nodes, weights, root, scale, ways_to, nodes.size)

  prove every option in 0..weights.size {
    accounts_for(nodes, weights, root, scale, ways_to, nodes.size, option)
  } by {
    only_the_root_waits(nodes, weights.with_item_at(option, 0), root, ways_to, nodes.size)
  }
}

// `after` has `skipping` more paths at the node that skipping leads to, and likewise for taking.
spec fn is_passed_on(
  node: Node,
  skipping: Int,
  taking: Int,
  before: [i128],
  after: [i128],
) -> Bool {
  after.size == before.size and every at in 0..after.size {
    after[at]
      == before[at]
        + (if at == node.if_skipped and at != dead_end { skipping } else { 0 })
        + (if at == node.if_taken { taking } else { 0 })
  }
}

proof fn more_are_waiting(
  nodes: [Node],
  weights: [u32],
  node: Node,
  skipping: Int,
  taking: Int,
  before: [i128],
  after: [i128],
  at: Int,
) {
  require is_passed_on(node, skipping, taking, before, after), 0 <= at <= before.size
  claim waiting(nodes, weights, after, at)
    == waiting(nodes, weights, before, at)
      + (if node.if_skipped < at { skipping * paths(nodes, weights, node.if_skipped) } else { 0 })
      + (if node.if_taken < at { taking * paths(nodes, weights, node.if_taken) } else { 0 })
  decreases at

  if at > 0 {
    more_are_waiting(nodes, weights, node, skipping, taking, before, after, at - 1)
  }
}

proof fn same_flow(
  nodes: [Node],
  weights: [u32],
  before: [i128],
  after: [i128],
  option: Int,
  at: Int,
) {
  require before.size == nodes.size, after.size == nodes.size, 0 <= at <= nodes.size
  require every later in at..nodes.size { after[later] == before[later] }
  claim flow_by(nodes, weights, after, option, at) == flow_by(nodes, weights, before, option, at)
  decreases nodes.size - at

  if at < nodes.size { same_flow(nodes, weights, before, after, option, at + 1) }
}

// A path decides each option at most once.
proof fn is_past(nodes: [Node], weights: [u32], option: Int, at: Int) {
  require are_ordered(nodes), 0 <= option < weights.size, 0 <= at < nodes.size
  require at < 2 or nodes[at].option > option
  claim paths(nodes, weights.with_item_at(option, 0), at) == paths(nodes, weights, at)
  decreases at

  if at >= 2 {
    is_past(nodes, weights, option, nodes[at].if_skipped)
    is_past(nodes, weights, option, nodes[at].if_taken)
  }
}

proof fn still_accounts_for(
  nodes: [Node],
  weights: [u32],
  root: Int,
  scale: Int,
  before: [i128],
  after: [i128],
  at: Int,
  option: Int,
) {
  require are_ordered(nodes),
    before.size == nodes.size,
    2 <= at < nodes.size,
    0 <= option < weights.size
  require is_passed_on(
    nodes[at],
    before[at],
    before[at] * node_weight(weights, nodes[at]),
    before,
    after,
  )
  require accounts_for(nodes, weights, root, scale, before, at + 1, option)
  claim accounts_for(nodes, weights, root, scale, after, at, option)

  (node, without) = (nodes[at], weights.with_item_at(option, 0))
  more_are_waiting(
    nodes,
    without,
    node,
    before[at],
    before[at] * node_weight(weights, node),
    before,
    after,
    at,
  )
  same_flow(nodes, weights, before, after, option, at)
  prove waiting(nodes, without, before, at + 1)
    == waiting(nodes, without, before, at) + before[at] * paths(nodes, without, at)
  prove paths(nodes, without, at)
    == paths(nodes, without, node.if_skipped)
      + node_weight(without, node) * paths(nodes, without, node.if_taken)
  if node.option == option { is_past(nodes, weights, option, node.if_taken) }
}

proof fn pass_flow_on(
  nodes: [Node],
  weights: [u32],
  root: Int,
  scale: Int,
  before: [i128],
  after: [i128],
  at: Int,
) {
  require are_ordered(nodes),
    2 <= at < nodes.size,
    has_flowed(nodes, weights, root, scale, before, at + 1)
  require is_passed_on(
    nodes[at],
    before[at],
    before[at] * node_weight(weights, nodes[at]),
    before,
    after,
  )
  claim has_flowed(nodes, weights, root, scale, after, at)

  node = nodes[at]
  more_are_waiting(
    nodes,
    weights,
    node,
    before[at],
    before[at] * node_weight(weights, node),
    before,
    after,
    at,
  )
  prove waiting(nodes, weights, after, at) == waiting(nodes, weights, before, at + 1)
  prove every option in 0..weights.size {
    accounts_for(nodes, weights, root, scale, after, at, option)
  } by {
    still_accounts_for(nodes, weights, root, scale, before, after, at, option)
  }
}

proof fn end_flow(nodes: [Node], weights: [u32], root: Int, scale: Int, ways_to: [i128]) {
  require nodes.size >= 2, has_flowed(nodes, weights, root, scale, ways_to, 2)
  claim ways_to[complete] == scale * paths(nodes, weights, root)
  claim every option, weight in weights {
    flow_by(nodes, weights, ways_to, option, 2) * weight
      == scale * (paths(nodes, weights, root) - paths(nodes, weights.with_item_at(option, 0), root))
  }
}
