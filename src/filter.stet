// Hides some of a diagram's divisions, by closing edges. A closed edge acts as if it led to a dead
// end. That needs no new nodes, so it can't run out of memory, and it's easily undone.
import ./diagram { Node, dead_end }

// Which of one node's edges is closed, whatever its team is.
pub type Cut = neither | low | high

pub data Filter {
  // For each team, false to close the high edges of all its nodes.
  is_open: List<Bool>,
  // This has an item for each node, or else is empty and cuts nothing.
  cuts: List<Cut> = [],
}

pub fn Filter.all_open(team_count: Size) -> Filter {
  Filter { is_open: List.filled(team_count, true) }
}

// Returns the node with this id, with its closed edges leading to a dead end.
pub inline fn Filter.apply(self, nodes: [Node], id: Int) -> Node {
  claim result == @applied(nodes, id)

  node = nodes[id]
  cut = if @cuts.is_empty() { Cut.neither } else { @cuts[id] }
  Node {
    team: node.team,
    low: if cut != :low { node.low } else { dead_end },
    high: if cut != :high and @is_open[node.team] { node.high } else { dead_end },
  }
}

pub spec fn Filter.applied(self, nodes: [Node], id: Int) -> Node {
  node = nodes.get(id) else return Node { team: 0, low: dead_end, high: dead_end }
  cut = @cuts.get(id) else Cut.neither
  Node {
    team: node.team,
    low: if cut != :low { node.low } else { dead_end },
    high: if cut != :high and @is_open.get(node.team) == true { node.high } else { dead_end },
  }
}
