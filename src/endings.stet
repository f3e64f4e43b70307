// What a diagram means, for the claims about it. None of this is compiled.
import ./diagram { Node, complete, terminal_count }
import ./team_list { TeamId }

// The teams where a path goes high, on its way from some node to `complete`.
pub type Ending = List<TeamId>

// Lists a node's endings, first those that have its team and then those that don't.
pub spec fn endings(nodes: [Node], id: Int) -> List<Ending> {
  decreases max(id, 0)

  if id == complete { return [[]] }
  if not terminal_count <= id < nodes.size { return [] }
  node = nodes[id]
  if node.low >= id or node.high >= id { return [] }  // No ordered diagram has such a node.
  endings(nodes, node.high).map(rest => [node.team] + rest) + endings(nodes, node.low)
}

pub spec fn is_all_open(ending: [TeamId], is_open: [Bool]) -> Bool {
  every team in ending { team < is_open.size and is_open[team] }
}

// The endings in which every team is open.
pub spec fn open_endings(nodes: [Node], is_open: [Bool], id: Int) -> List<Ending> {
  endings(nodes, id).filter(ending => is_all_open(ending, is_open))
}

// Closing a team takes away the endings on its nodes' high edges.
pub proof fn open_endings_of_node(nodes: [Node], is_open: [Bool], id: Int) {
  require terminal_count <= id < nodes.size, nodes[id].low < id, nodes[id].high < id
  require nodes[id].team < is_open.size

  spec node = nodes[id]
  claim open_endings(nodes, is_open, id)
    == if is_open[node.team] {
      open_endings(nodes, is_open, node.high).map(rest => [node.team] + rest)
        + open_endings(nodes, is_open, node.low)
    } else {
      open_endings(nodes, is_open, node.low)
    }

  open_with_team(endings(nodes, node.high), is_open, node.team)
}

proof fn open_with_team(rests: [Ending], is_open: [Bool], team: TeamId) {
  require team < is_open.size
  claim rests.map(rest => [team] + rest).filter(ending => is_all_open(ending, is_open))
    == if is_open[team] {
      rests.filter(ending => is_all_open(ending, is_open)).map(rest => [team] + rest)
    } else {
      []
    }

  if rests.size > 0 { open_with_team(rests[..rests.size - 1], is_open, team) }
}
