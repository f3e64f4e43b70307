// Narrows a filter to the lightest of its divisions, given a weight for each team.
//
// The rest of a lightest path is the lightest from wherever it has got to, or swapping it would
// make the whole lighter. So those paths are just the ones that never take a node's heavier edge.
import ./diagram { Node, complete, dead_end, terminal_count }
import ./filter { Filter }

// Marks a node that has no open ending. The others' weights count from 1, to be clear of it.
const no_ending: u64 = 0

// Notes the weight of each node's lightest open ending in `least`, for `cut_heavier`. Returns the
// root's, or none if it has no open ending.
pub fn weigh(nodes: [Node], root: Int, filter: Filter, weights: [u32], edit least: [u64]) -> Int? {
  least[dead_end] = no_ending
  least[complete] = 1
  for id in terminal_count..nodes.size {
    (low, high) = edge_weights(filter.apply(nodes, id), weights, least)
    least[id] = if low == no_ending or high == no_ending { max(low, high) } else { min(low, high) }
  }

  if least[root] == no_ending { none } else { Int(least[root]) - 1 }
}

// Cuts the heavier edge of each node that has an open ending on both.
pub fn cut_heavier(nodes: [Node], edit filter: Filter, weights: [u32], least: [u64]) {
  for id in terminal_count..nodes.size {
    (low, high) = edge_weights(filter.apply(nodes, id), weights, least)
    if low != no_ending and high != no_ending and low != high {
      filter.cuts[id] = if low > high { :low } else { :high }
    }
  }
}

// Returns the weight of the lightest ending on the node's low edge, and on its high edge.
inline fn edge_weights(node: Node, weights: [u32], least: [u64]) -> (u64, u64) {
  rest = least[node.high]
  (least[node.low], if rest == no_ending { no_ending } else { rest + weights[node.team] })
}
