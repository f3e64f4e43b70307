// A zero-suppressed decision diagram of a class's divisions.
//
// A node stands for a set of endings, which are ways to finish a division. It names the earliest
// team in any of them. Its high child has the endings that include that team, with the team taken
// out, and its low child has the others. So each path from the root to `complete` is one division,
// made of the teams where the path went high. A team that's in no ending needs no node, and no two
// nodes stand for the same endings.
import ./budget { Budget, TooComplex }
import ./class { Class }
import ./key_table { KeyTable }
import ./plan { Plan }
import ./search { Layers }
import ./team_list { TeamId, TeamList }

const node_bytes = 12
const id_bytes = 4

pub type NodeId = u32

// The two terminals. One has no endings, and the other has just the ending with no more teams.
pub const dead_end: NodeId = 0
pub const complete: NodeId = 1
pub const terminal_count = 2

pub data Node { team: TeamId, low: NodeId, high: NodeId }

// A node's children come before it in `nodes`, which begins with a placeholder for each terminal.
pub type Diagram {
  pub readonly teams: TeamList,
  pub readonly nodes: List<Node>,
  pub readonly root: NodeId,
}
  claim is_ordered(@nodes, @teams.count()) and @root < @nodes.size

// The teams' ids rise along every path. So no path loops, or decides the same team twice.
pub spec fn is_ordered(nodes: [Node], team_count: Int) -> Bool {
  nodes.size >= terminal_count and every id in terminal_count..nodes.size {
    node = nodes[id]
    node.team < team_count
      and node.low < id
      and node.high < id
      and starts_from(nodes, node.low, node.team + 1)
      and starts_from(nodes, node.high, node.team + 1)
  }
}

// This is a terminal, or a node for this team or a later one.
pub spec fn starts_from(nodes: [Node], id: Int, team: Int) -> Bool {
  0 <= id < nodes.size and (id < terminal_count or nodes[id].team >= team)
}

pub fn Diagram.new(class: Class, edit budget: Budget) -> Diagram {
  plan = Plan.new(class, edit budget)
  var nodes = List.filled(terminal_count, Node { team: 0, low: dead_end, high: dead_end })
  root = match take search.explore(plan, class.pupils.size, edit budget) {
    some(layers) => reduce(plan, layers, edit nodes, edit budget)
    none => dead_end
  }

  Diagram { teams: plan.into_teams(), nodes, root }
}

// Turns the layers into nodes, from the last to the first, and returns the root. The edges are
// freed as they're used up, which makes room for the nodes.
fn reduce(plan: Plan, take layers: Layers, edit nodes: List<Node>, edit budget: Budget) -> NodeId {
  proved require nodes.size == terminal_count
  claim if succeeds {
    is_ordered(nodes, plan.teams.count()) and result < nodes.size
  }

  budget.spend(id_bytes)
  var endings: List<NodeId> = [complete], end_team = plan.teams.count()
  for position in reverse 0..layers.state_counts.size {
    invariant end_team <= plan.teams.count() and is_ordered(nodes, plan.teams.count())

    state_count = layers.state_counts[position]
    teams = TeamRange { first: plan.stages[position].first_team, end: end_team }
    later = endings.take()

    // States with different pupils left to place have no ending in common. So a node can only turn
    // up twice if states may differ in just their tally, and most layers need no hash table.
    //
    // There are two calls for speed. Each is inlined, so its loop never asks whether there's a
    // table. With one call, a whole run was measured at up to 1.5% more instructions.
    if position > 0 and plan.stages[position - 1].tally_cap > 0 {
      var seen = KeyTable.new(2, edit budget)
      first_id = u32(nodes.size)
      endings = chain_edges(
        edit layers,
        state_count,
        teams,
        later,
        edit nodes,
        edit budget,
        (node, edit funds) => {
          key = [u64(node.team), (u64(node.low) << 32) | u64(node.high)]
          first_id + seen.add(key, edit funds)
        },
      )

      seen.free(edit budget)
    } else {
      endings = chain_edges(
        edit layers,
        state_count,
        teams,
        later,
        edit nodes,
        edit budget,
        (_, edit _funds) => none,
      )
    }

    budget.refund(later.size * id_bytes)
    end_team = teams.first
  }

  layers.free(edit budget)
  endings[0]
}

// The teams from `first` up to just before `end`.
data TeamRange { first: Size, end: Size } where first <= end

// Uses up the last layer, and returns the node for each of its states, given those for the layer
// after it. A state's edges become a chain of low children, which ends where its edge for no team
// leads. If nodes may turn up twice, `id_for` returns the id that one already has, or else the next
// unused id.
inline fn chain_edges(
  edit layers: Layers,
  state_count: Size,
  teams: TeamRange,
  later: [NodeId],
  edit nodes: List<Node>,
  edit budget: Budget,
  id_for: fn(Node, edit Budget) -> NodeId? fails TooComplex,
) -> List<NodeId> {
  proved require nodes.size >= terminal_count
  proved require every id in later { starts_from(nodes, id, teams.end) }
  claim if succeeds {
    every id in result { starts_from(nodes, id, teams.first) }
  }

  claim every count: Int {
    if succeeds and teams.end <= count and is_ordered(old nodes, count) { is_ordered(nodes, count) }
  }

  budget.spend(state_count * id_bytes)
  var heads = List.filled(state_count, dead_end)
  for state in reverse 0..heads.size {
    invariant every count: Int {
      if teams.end <= count and is_ordered(old nodes, count) { is_ordered(nodes, count) }
    }

    var low = dead_end, low_team = teams.end
    for _ in 0..layers.pop_state() {
      invariant teams.first <= low_team <= teams.end and starts_from(nodes, low, low_team)

      edge = layers.pop_edge(edit budget)
      high = later[edge.target]
      if high == dead_end { continue }
      team = teams.first + edge.choice
      if team == teams.end {  // This edge takes no team, and is the state's last.
        low = high
        continue
      }

      node = Node { team: u32(team), low, high }
      if node.team >= low_team { panic("a state's edges are out of order") }
      low_team = node.team
      if id_for(node, edit budget) is some(id) and id < nodes.size {
        if nodes[id] != node { panic("two nodes were taken for the same one") }
        low = id
      } else {
        low = append(edit nodes, node, edit budget)
      }
    }

    heads[state] = low
  }

  heads
}

inline fn append(edit nodes: List<Node>, node: Node, edit budget: Budget) -> NodeId {
  claim budget.used - old budget.used == (nodes.size - old nodes.size) * node_bytes
  claim if fails { nodes == old nodes }

  budget.spend(node_bytes)
  nodes.push(node)
  u32(nodes.size - 1)
}
