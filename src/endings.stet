// What a diagram means, for the claims about it. None of this is compiled.
import ./diagram { Node, complete, is_ordered, starts_from, terminal_count }
import ./team_list { TeamId }

// The teams where a path goes high, on its way from some node to `complete`.
pub type Ending = List<TeamId>

// Lists a node's endings, first those that have its team and then those that don't.
pub spec fn endings(nodes: [Node], id: Int) -> List<Ending> {
  decreases max(id, 0)

  if id == complete { return [[]] }
  if not terminal_count <= id < nodes.size { return [] }
  node = nodes[id]
  if node.low >= id or node.high >= id { return [] }  // No ordered diagram has such a node.
  endings(nodes, node.high).map(rest => [node.team] + rest) + endings(nodes, node.low)
}

pub spec fn is_all_open(ending: [TeamId], is_open: [Bool]) -> Bool {
  every team in ending { team < is_open.size and is_open[team] }
}

// The endings in which every team is open.
pub spec fn open_endings(nodes: [Node], is_open: [Bool], id: Int) -> List<Ending> {
  endings(nodes, id).filter(ending => is_all_open(ending, is_open))
}

// Closing a team takes away the endings on its nodes' high edges.
pub proof fn open_endings_of_node(nodes: [Node], is_open: [Bool], id: Int) {
  require terminal_count <= id < nodes.size, nodes[id].low < id, nodes[id].high < id
  require nodes[id].team < is_open.size

  spec node = nodes[id]
  claim open_endings(nodes, is_open, id)
    == if is_open[node.team] {
      open_endings(nodes, is_open, node.high).map(rest => [node.team] + rest)
        + open_endings(nodes, is_open, node.low)
    } else {
      open_endings(nodes, is_open, node.low)
    }

  open_with_team(endings(nodes, node.high), is_open, node.team)
}

proof fn open_with_team(rests: [Ending], is_open: [Bool], team: TeamId) {
  require team < is_open.size
  claim rests.map(rest => [team] + rest).filter(ending => is_all_open(ending, is_open))
    == if is_open[team] {
      rests.filter(ending => is_all_open(ending, is_open)).map(rest => [team] + rest)
    } else {
      []
    }

  if rests.size > 0 { open_with_team(rests[..rests.size - 1], is_open, team) }
}

// An ending only has its node's team and later ones, and has none twice.
pub proof fn endings_rise(nodes: [Node], team_count: Int, id: Int, first: Int) {
  require is_ordered(nodes, team_count), starts_from(nodes, id, first)
  decreases id
  claim every ending in endings(nodes, id) {
    every team in ending { first <= team < team_count }
  }

  if id >= terminal_count {
    endings_rise(nodes, team_count, nodes[id].high, nodes[id].team + 1)
    endings_rise(nodes, team_count, nodes[id].low, nodes[id].team + 1)
  }
}

// Of any two endings, the earlier has a team that the later doesn't.
pub proof fn open_endings_differ(
  nodes: [Node],
  is_open: [Bool],
  id: Int,
  earlier: Int,
  later: Int,
) {
  spec all = open_endings(nodes, is_open, id)

  require is_ordered(nodes, is_open.size), 0 <= id < nodes.size, 0 <= earlier < later < all.size
  decreases id

  claim any team in all[earlier] { not all[later].has(team) }

  node = nodes[id]
  open_endings_of_node(nodes, is_open, id)
  highs = open_endings(nodes, is_open, node.high)
  lows = open_endings(nodes, is_open, node.low)
  with_team = if is_open[node.team] { highs.size } else { 0 }
  if later < with_team {
    open_endings_differ(nodes, is_open, node.high, earlier, later)
    endings_rise(nodes, is_open.size, node.high, node.team + 1)
  } else if earlier < with_team {
    prove all[earlier][0] == node.team and all[later] == lows[later - with_team]
  } else {
    open_endings_differ(nodes, is_open, node.low, earlier - with_team, later - with_team)
  }
}

pub spec fn includes(ids: [u32], wanted: Int) -> Bool { ids.any(id => id == wanted) }

// Some open ending below this node has the team.
pub spec fn is_used(nodes: [Node], is_open: [Bool], id: Int, team: Int) -> Bool {
  opaque
  any ending in open_endings(nodes, is_open, id) { includes(ending, team) }
}

// A node uses its children's teams, and its own if there's an ending below its high edge.
pub spec fn follows_children(nodes: [Node], is_open: [Bool], id: Int, team: Int) -> Bool {
  node = nodes.get(id) else return false
  is_own = team == node.team and open_endings(nodes, is_open, node.high).size > 0
  by_high = is_open.get(node.team) == true and (is_own or is_used(nodes, is_open, node.high, team))
  is_used(nodes, is_open, id, team) == (by_high or is_used(nodes, is_open, node.low, team))
}

pub proof fn uses_of_node(nodes: [Node], is_open: [Bool], id: Int, team: Int) {
  require is_ordered(nodes, is_open.size), terminal_count <= id < nodes.size
  claim follows_children(nodes, is_open, id, team)

  node = nodes[id]
  highs = open_endings(nodes, is_open, node.high)
  open_endings_of_node(nodes, is_open, id)
  with_team = highs.map(rest => [node.team] + rest)
  prove every i, rest in highs {
    includes(with_team[i], team) == (team == node.team or includes(rest, team))
  }

  prove (is_used(nodes, is_open, node.high, team) or (team == node.team and highs.size > 0))
    == any ending in with_team { includes(ending, team) }
}
