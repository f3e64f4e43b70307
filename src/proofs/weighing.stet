// Why cutting each node's heavier edge leaves exactly the lightest endings.
part of lightest

pub spec fn of_weight(endings: [Ending], weights: [u32], wanted: Int) -> List<Ending> {
  endings.filter(ending => weight(ending, weights) == wanted)
}

spec fn low_weight(node: Node, least: [u64]) -> Int { least.get(node.low) else 0 }

spec fn high_weight(node: Node, weights: [u32], least: [u64]) -> Int {
  rest = Int(least.get(node.high) else 0)
  if rest == no_ending { 0 } else { rest + Int(weights.get(node.team) else 0) }
}

spec fn lighter_edge(node: Node, weights: [u32], least: [u64]) -> Int {
  (low, high) = (low_weight(node, least), high_weight(node, weights, least))
  if low == no_ending or high == no_ending { max(low, high) } else { min(low, high) }
}

// Each node has the weight of its lighter edge.
pub spec fn are_weighed(nodes: [Node], filter: Filter, weights: [u32], least: [u64]) -> Bool {
  least.size == nodes.size
    and least.get(dead_end) == no_ending
    and least.get(complete) == 1
    and every id in terminal_count..nodes.size {
      least[id] == lighter_edge(filter.applied(nodes, id), weights, least)
    }
}

// The node is as it was, except that it has lost its heavier edge.
spec fn is_cut(
  nodes: [Node],
  before: Filter,
  after: Filter,
  weights: [u32],
  least: [u64],
  id: Int,
) -> Bool {
  (was, now) = (before.applied(nodes, id), after.applied(nodes, id))
  (low, high) = (low_weight(was, least), high_weight(was, weights, least))
  now.team == was.team
    and now.low == (if 0 < high < low { dead_end } else { was.low })
    and now.high == (if 0 < low < high { dead_end } else { was.high })
}

proof fn weight_with_team(team: TeamId, rest: Ending, weights: [u32]) {
  claim weight([team] + rest, weights) == Int(weights.get(team) else 0) + weight(rest, weights)
}

proof fn weights_are_least(nodes: [Node], filter: Filter, weights: [u32], least: [u64], id: Int) {
  spec open = open_endings(nodes, filter, id)

  require is_ordered(nodes, filter.is_open.size), 0 <= id < nodes.size
  require are_weighed(nodes, filter, weights, least)
  decreases id

  claim if least[id] == no_ending {
    open.size == 0
  } else {
    is_least_weight(least[id] - 1, open, weights)
  }

  if id >= terminal_count {
    node = filter.applied(nodes, id)
    weights_are_least(nodes, filter, weights, least, node.high)
    weights_are_least(nodes, filter, weights, least, node.low)
  }
}

proof fn of_weight_with_team(rests: [Ending], team: TeamId, weights: [u32], wanted: Int) {
  claim of_weight(rests.map(rest => [team] + rest), weights, wanted)
    == of_weight(rests, weights, wanted - Int(weights.get(team) else 0)).map(rest => [team] + rest)

  if rests.last() is some(last) {
    of_weight_with_team(rests[..rests.size - 1], team, weights, wanted)
    weight_with_team(team, last, weights)
  }
}

// Nothing is lighter than the lightest.
proof fn none_is_lighter(
  nodes: [Node],
  filter: Filter,
  weights: [u32],
  least: [u64],
  id: Int,
  wanted: Int,
) {
  require is_ordered(nodes, filter.is_open.size), 0 <= id < nodes.size
  require are_weighed(nodes, filter, weights, least)

  claim if least[id] == no_ending or wanted < least[id] - 1 {
    of_weight(open_endings(nodes, filter, id), weights, wanted).size == 0
  }

  weights_are_least(nodes, filter, weights, least, id)
}

proof fn lightest_remain(
  nodes: [Node],
  before: Filter,
  after: Filter,
  weights: [u32],
  least: [u64],
  id: Int,
) {
  require is_ordered(nodes, before.is_open.size), 0 <= id < nodes.size
  require are_weighed(nodes, before, weights, least)
  require every each in terminal_count..nodes.size {
    is_cut(nodes, before, after, weights, least, each)
  }

  decreases id
  claim open_endings(nodes, after, id)
    == of_weight(open_endings(nodes, before, id), weights, least[id] - 1)

  if id >= terminal_count {
    (was, now) = (before.applied(nodes, id), after.applied(nodes, id))
    (highs, lows) = (open_endings(nodes, before, was.high), open_endings(nodes, before, was.low))
    wanted = least[id] - 1
    wanted_rest = wanted - Int(weights.get(was.team) else 0)
    prove least[id] == lighter_edge(was, weights, least)
    prove open_endings(nodes, after, now.low) == of_weight(lows, weights, wanted) by {
      lightest_remain(nodes, before, after, weights, least, was.low)
      none_is_lighter(nodes, before, weights, least, was.low, wanted)
    }

    prove open_endings(nodes, after, now.high) == of_weight(highs, weights, wanted_rest) by {
      lightest_remain(nodes, before, after, weights, least, was.high)
      none_is_lighter(nodes, before, weights, least, was.high, wanted_rest)
    }

    of_weight_with_team(highs, was.team, weights, wanted)
  }
}
