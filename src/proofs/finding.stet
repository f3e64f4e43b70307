// Why going high at just a division's own teams leads to its index.
part of divisions

spec fn Divisions.below(self, id: Int) -> List<Ending> { open_endings(@diagram.nodes, @filter, id) }

// A walk has taken these teams on its way to the node. The divisions that go on from there are
// numbered from `first`.
spec fn is_at_node(divisions: Divisions, id: Int, taken: Ending, first: Int) -> Bool {
  end = first + divisions.below(id).size
  0 <= id < divisions.diagram.nodes.size
    and 0 <= first
    and end <= divisions.remaining().size
    and (every team in taken { starts_from(divisions.diagram.nodes, id, team + 1) })
    and every index in first..end {
      divisions.remaining()[index] == taken + divisions.below(id)[index - first]
    }
}

// Any division that has just these teams is among those that go on from the node.
spec fn is_on_course(divisions: Divisions, teams: [Team], id: Int, first: Int) -> Bool {
  not divisions.lists_teams_once() or every index in 0..divisions.remaining().size {
    if divisions.has_just(teams, index) { first <= index < first + divisions.below(id).size }
  }
}

proof fn follow_edges(divisions: Divisions, id: Int, taken: Ending, first: Int) {
  spec node = divisions.filter.applied(divisions.diagram.nodes, id)

  require id >= terminal_count, is_at_node(divisions, id, taken, first)

  claim is_at_node(divisions, node.high, taken + [node.team], first)
  claim is_at_node(divisions, node.low, taken, first + divisions.below(node.high).size)
}

proof fn stay_on_course(divisions: Divisions, teams: [Team], id: Int, taken: Ending, first: Int) {
  spec node = divisions.filter.applied(divisions.diagram.nodes, id)
  spec team = divisions.diagram.teams.listed(node.team)

  require id >= terminal_count, is_at_node(divisions, id, taken, first)
  require is_on_course(divisions, teams, id, first)

  claim if teams.has(team) and not divisions.diagram.teams.named(taken).has(team) {
    is_on_course(divisions, teams, node.high, first)
  } else {
    is_on_course(divisions, teams, node.low, first + divisions.below(node.high).size)
  }

  follow_edges(divisions, id, taken, first)
  open_endings_rise(divisions.diagram.nodes, divisions.filter, node.low, node.team + 1)
}
