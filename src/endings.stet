// What a diagram means, for the claims about it. None of this is compiled.
import ./diagram { Node, complete, is_ordered, starts_from, terminal_count }
import ./filter { Filter }
import ./team_list { TeamId }

// The teams where a path goes high, on its way from some node to `complete`.
pub type Ending = List<TeamId>

// Lists a node's endings, first those that have its team and then those that don't.
pub spec fn endings(nodes: [Node], id: Int) -> List<Ending> {
  decreases max(id, 0)

  if id == complete { return [[]] }
  if not terminal_count <= id < nodes.size { return [] }
  node = nodes[id]
  if node.low >= id or node.high >= id { return [] }  // No ordered diagram has such a node.
  endings(nodes, node.high).map(rest => [node.team] + rest) + endings(nodes, node.low)
}

pub spec fn is_all_open(ending: [TeamId], is_open: [Bool]) -> Bool {
  every team in ending { team < is_open.size and is_open[team] }
}

// Lists a node's endings that take only open edges, in the same order.
pub spec fn open_endings(nodes: [Node], filter: Filter, id: Int) -> List<Ending> {
  decreases max(id, 0)

  if id == complete { return [[]] }
  if not terminal_count <= id < nodes.size { return [] }
  node = filter.applied(nodes, id)
  if node.low >= id or node.high >= id { return [] }
  open_endings(nodes, filter, node.high).map(rest => [node.team] + rest)
    + open_endings(nodes, filter, node.low)
}

// With no cuts, the open endings are those in which every team is open.
pub proof fn uncut_endings(nodes: [Node], filter: Filter, id: Int) {
  require is_ordered(nodes, filter.is_open.size), 0 <= id < nodes.size
  require every cut in filter.cuts { cut == :neither }
  decreases id

  claim open_endings(nodes, filter, id)
    == endings(nodes, id).filter(ending => is_all_open(ending, filter.is_open))

  if id >= terminal_count {
    node = nodes[id]
    uncut_endings(nodes, filter, node.high)
    uncut_endings(nodes, filter, node.low)
    open_with_team(endings(nodes, node.high), filter.is_open, node.team)
  }
}

proof fn open_with_team(rests: [Ending], is_open: [Bool], team: TeamId) {
  require team < is_open.size
  claim rests.map(rest => [team] + rest).filter(ending => is_all_open(ending, is_open))
    == if is_open[team] {
      rests.filter(ending => is_all_open(ending, is_open)).map(rest => [team] + rest)
    } else {
      []
    }

  if rests.size > 0 { open_with_team(rests[..rests.size - 1], is_open, team) }
}

// An ending only has its node's team and later ones, and has none twice.
pub proof fn endings_rise(nodes: [Node], team_count: Int, id: Int, first: Int) {
  require is_ordered(nodes, team_count), starts_from(nodes, id, first)
  decreases id
  claim every ending in endings(nodes, id) {
    every team in ending { first <= team < team_count }
  }

  if id >= terminal_count {
    endings_rise(nodes, team_count, nodes[id].high, nodes[id].team + 1)
    endings_rise(nodes, team_count, nodes[id].low, nodes[id].team + 1)
  }
}

// The same goes for an open one.
pub proof fn open_endings_rise(nodes: [Node], filter: Filter, id: Int, first: Int) {
  require is_ordered(nodes, filter.is_open.size), starts_from(nodes, id, first)
  decreases id
  claim every ending in open_endings(nodes, filter, id) {
    every team in ending { first <= team < filter.is_open.size }
  }

  if id >= terminal_count {
    node = filter.applied(nodes, id)
    open_endings_rise(nodes, filter, node.high, node.team + 1)
    open_endings_rise(nodes, filter, node.low, node.team + 1)
  }
}

// Of any two endings, the earlier has a team that the later doesn't.
pub proof fn open_endings_differ(nodes: [Node], filter: Filter, id: Int, earlier: Int, later: Int) {
  spec all = open_endings(nodes, filter, id)

  require is_ordered(nodes, filter.is_open.size),
    0 <= id < nodes.size,
    0 <= earlier < later < all.size
  decreases id

  claim any team in all[earlier] { not all[later].has(team) }

  node = filter.applied(nodes, id)
  highs = open_endings(nodes, filter, node.high)
  with_team = highs.size
  if later < with_team {
    open_endings_differ(nodes, filter, node.high, earlier, later)
    open_endings_rise(nodes, filter, node.high, node.team + 1)
  } else if earlier < with_team {
    open_endings_rise(nodes, filter, node.low, node.team + 1)
  } else {
    open_endings_differ(nodes, filter, node.low, earlier - with_team, later - with_team)
  }
}

pub spec fn includes(ids: [u32], wanted: Int) -> Bool { ids.any(id => id == wanted) }

// Some open ending below this node has the team.
pub spec fn is_used(nodes: [Node], filter: Filter, id: Int, team: Int) -> Bool {
  opaque
  any ending in open_endings(nodes, filter, id) { includes(ending, team) }
}

// A node uses its children's teams, and its own if there's an ending below its high edge.
pub spec fn follows_children(nodes: [Node], filter: Filter, id: Int, team: Int) -> Bool {
  node = filter.applied(nodes, id)
  is_own = team == node.team and open_endings(nodes, filter, node.high).size > 0
  by_high = is_own or is_used(nodes, filter, node.high, team)
  is_used(nodes, filter, id, team) == (by_high or is_used(nodes, filter, node.low, team))
}

pub proof fn uses_of_node(nodes: [Node], filter: Filter, id: Int, team: Int) {
  require is_ordered(nodes, filter.is_open.size), terminal_count <= id < nodes.size
  claim follows_children(nodes, filter, id, team)
}

pub proof fn filter_twice(
  all: [Ending],
  first: fn(Ending) -> Bool,
  second: fn(Ending) -> Bool,
  both: fn(Ending) -> Bool,
) {
  require every ending in all { both(ending) == (first(ending) and second(ending)) }
  claim all.filter(both) == all.filter(first).filter(second)

  if all.size > 0 { filter_twice(all[..all.size - 1], first, second, both) }
}
