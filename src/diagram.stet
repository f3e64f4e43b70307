// A zero-suppressed decision diagram of a class's divisions.
//
// A node stands for a set of endings, which are ways to finish a division. It names the earliest
// team in any of them. Its high child has the endings that include that team, with the team taken
// out, and its low child has the others. So each path from the root to `complete` is one division,
// made of the teams where the path went high. A team that's in no ending needs no node, and no two
// nodes stand for the same endings.
import ./budget { Budget, TooComplex }
import ./class { Class }
import ./key_table { KeyTable }
import ./plan { Plan }
import ./search { Layer }
import ./team_list { TeamId, TeamList }

const node_bytes = 12
const id_bytes = 4

pub type NodeId = u32

// The two terminals. One has no endings, and the other has just the ending with no more teams.
pub const dead_end: NodeId = 0
pub const complete: NodeId = 1
pub const terminal_count = 2

pub data Node { team: TeamId, low: NodeId, high: NodeId }

// A node's children come before it in `nodes`, which begins with a placeholder for each terminal.
pub type Diagram {
  pub readonly teams: TeamList,
  pub readonly nodes: List<Node>,
  pub readonly root: NodeId,
}

pub fn Diagram.new(class: Class, edit budget: Budget) -> Diagram {
  plan = Plan.new(class, edit budget)
  var nodes = List.filled(terminal_count, Node { team: 0, low: dead_end, high: dead_end })
  root = match take search.explore(plan, class.pupils.size, edit budget) {
    some(layers) => reduce(plan, layers, edit nodes, edit budget)
    none => dead_end
  }

  Diagram { teams: plan.into_teams(), nodes, root }
}

// Turns the layers into nodes, from the last to the first, and returns the root.
fn reduce(
  plan: Plan,
  take layers: List<Layer>,
  edit nodes: List<Node>,
  edit budget: Budget,
) -> NodeId {
  // Each layer is freed as it's used up. But the allocator may not reuse small ones for the nodes,
  // so they stay paid for until the end.
  layer_bytes = layers.sum(layer => layer.paid_bytes())
  budget.spend(id_bytes)
  var endings: List<NodeId> = [complete]
  while layers.pop() is some(layer) {
    position = layers.size
    first_team = plan.stages[position].first_team
    later = endings.take()

    // States with different pupils left to place have no ending in common. So a node can only turn
    // up twice if states may differ in just their tally, and most layers need no hash table.
    if position > 0 and plan.stages[position - 1].tally_cap > 0 {
      var seen = KeyTable.new(2, edit budget)
      first_id = u32(nodes.size)
      endings = chain_edges(layer, first_team, later, edit budget, (node, edit funds) => {
        key = [u64(node.team), (u64(node.low) << 32) | u64(node.high)]
        id = first_id + seen.add(key, edit funds)
        if id < nodes.size { id } else { append(edit nodes, node, edit funds) }
      })

      seen.free(edit budget)
    } else {
      endings = chain_edges(layer, first_team, later, edit budget, (node, edit funds) => {
        append(edit nodes, node, edit funds)
      })
    }

    budget.refund(later.size * id_bytes)
  }

  budget.refund(layer_bytes)
  endings[0]
}

// Returns the node for each of the layer's states, given those for the next layer's. A state's
// edges become a chain of low children, which ends where its edge for no team leads.
inline fn chain_edges(
  layer: Layer,
  first_team: Size,
  later: [NodeId],
  edit budget: Budget,
  add_node: fn(Node, edit Budget) -> NodeId fails TooComplex,
) -> List<NodeId> {
  budget.spend(layer.state_count() * id_bytes)
  List.filled_by(layer.state_count(), state => {
    edges = layer.edges_from(state)
    var low = if edges is [first, ..] and first.choice == 0 {
      later[first.target]
    } else {
      dead_end
    }

    for edge in reverse edges {
      high = later[edge.target]
      if edge.choice == 0 or high == dead_end { continue }
      low = add_node(Node { team: u32(first_team + edge.choice - 1), low, high }, edit budget)
    }

    low
  })
}

inline fn append(edit nodes: List<Node>, node: Node, edit budget: Budget) -> NodeId {
  budget.spend(node_bytes)
  nodes.push(node)
  u32(nodes.size - 1)
}
