// Narrows a filter to the lightest of its divisions, given a weight for each team.
//
// The rest of a lightest path is the lightest from wherever it has got to, or swapping it would
// make the whole lighter. So those paths are just the ones that never take a node's heavier edge.
part proofs/weighing

import ./diagram { Node, complete, dead_end, is_ordered, terminal_count }
import ./endings { Ending, open_endings }
import ./filter { Filter }
import ./team_list { TeamId }

pub spec fn weight(ending: Ending, weights: [u32]) -> Int {
  ending.sum(team => weights.get(team) else 0)
}

pub spec fn is_least_weight(least: Int, endings: [Ending], weights: [u32]) -> Bool {
  (every ending in endings { least <= weight(ending, weights) })
    and any ending in endings { least == weight(ending, weights) }
}

// Marks a node that has no open ending. The others' weights count from 1, to be clear of it.
const no_ending: u64 = 0

// Notes the weight of each node's lightest open ending in `least`, for `cut_heavier`. Returns the
// root's, or none if it has no open ending.
pub fn weigh(nodes: [Node], root: Int, filter: Filter, weights: [u32], edit least: [u64]) -> Int? {
  proved require is_ordered(nodes, filter.is_open.size), 0 <= root < nodes.size
  proved require least.size == nodes.size

  spec open = open_endings(nodes, filter, root)
  claim are_weighed(nodes, filter, weights, least)
  claim match result {
    some(lightest) => is_least_weight(lightest, open, weights) and lightest == least[root] - 1
    none => open.size == 0
  }

  least[dead_end] = no_ending
  least[complete] = 1
  for id in terminal_count..nodes.size {
    invariant every done in terminal_count..id {
      least[done] == lighter_edge(filter.applied(nodes, done), weights, least)
    }

    (low, high) = edge_weights(filter.apply(nodes, id), weights, least)
    least[id] = if low == no_ending or high == no_ending { max(low, high) } else { min(low, high) }
  }

  proof weights_are_least(nodes, filter, weights, least, root)
  if least[root] == no_ending { none } else { Int(least[root]) - 1 }
}

// Cuts the heavier edge of each node that has an open ending on both.
pub fn cut_heavier(nodes: [Node], edit filter: Filter, weights: [u32], least: [u64]) {
  proved require is_ordered(nodes, filter.is_open.size), filter.cuts.size == nodes.size
  proved require are_weighed(nodes, filter, weights, least)

  claim filter.is_open == old filter.is_open and filter.cuts.size == nodes.size
  claim every id in 0..nodes.size {
    open_endings(nodes, filter, id)
      == of_weight(open_endings(nodes, old filter, id), weights, least[id] - 1)
  } by {
    lightest_remain(nodes, old filter, filter, weights, least, id)
  }

  for id in terminal_count..nodes.size {
    // A cut leaves its node's weight as it was, so every node can go by the weights from before.
    invariant every done in terminal_count..id {
      is_cut(nodes, old filter, filter, weights, least, done)
    }

    (low, high) = edge_weights(filter.apply(nodes, id), weights, least)
    if low != no_ending and high != no_ending and low != high {
      filter.cuts[id] = if low > high { :low } else { :high }
    }
  }
}

// Returns the weight of the lightest ending on the node's low edge, and on its high edge.
inline fn edge_weights(node: Node, weights: [u32], least: [u64]) -> (u64, u64) {
  claim result.0 == low_weight(node, least) and result.1 == high_weight(node, weights, least)

  rest = least[node.high]
  (least[node.low], if rest == no_ending { no_ending } else { rest + weights[node.team] })
}
