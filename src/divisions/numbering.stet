// Finds the division that has an index, and the index that a division has.
part of divisions

// Indexes count from 0, and the numbers that the teacher sees count from 1.
pub fn number_of(index: Nat) -> Nat {
  claim result.value() == index.value() + 1

  index.add(Nat.from_u64(1))
}

// Returns a different division for each index below the count, with its teams in the class's order.
pub fn Divisions.at(self, index: Nat) -> List<Team> {
  require index.compare(@count()) < 0
  claim @has_just(result, index.value()) and result.size == @teams_at(index.value()).size
  claim rules.is_division(@class, result)

  var teams = @ending_at(index).map(id => @diagram.teams.team(id))
  teams.sort_by(team => (team.project, team.members[0]))
  if not rules.is_division(@class, teams) {
    panic("the diagram has a division that breaks the rules")
  }

  teams
}

// No two indexes give the same division: the earlier one has a team that the later doesn't.
pub proof fn each_has_its_own_index(
  divisions: Divisions,
  earlier: [Team],
  later: [Team],
  i: Int,
  j: Int,
) {
  spec teams = divisions.diagram.teams

  require divisions.lists_teams_once()
  require divisions.has_just(earlier, i), divisions.has_just(later, j), i < j

  claim any team in earlier { not later.has(team) }

  (one, other) = (divisions.remaining()[i], divisions.remaining()[j])
  open_endings_differ(divisions.diagram.nodes, divisions.filter, divisions.diagram.root, i, j)
  if one.first_where(id => not other.has(id)) is some(id) {
    prove teams.named(one).has(teams.listed(id)) and not teams.named(other).has(teams.listed(id))
  }
}

fn Divisions.ending_at(self, index: Nat) -> Ending {
  proved require index.value() < @remaining().size
  claim result == @remaining()[index.value()]

  // At each node, the endings that have its team are numbered before those that don't.
  var ending = Ending(), id = @diagram.root, rest = index
  while id != complete {
    spec below = open_endings(@diagram.nodes, @filter, id)

    invariant id < @diagram.nodes.size and rest.value() < below.size
    invariant ending + below[rest.value()] == @remaining()[index.value()]

    node = @filter.apply(@diagram.nodes, id)
    if rest.checked_sub(@counts.at(node.high)) is some(beyond) {
      rest = beyond
      id = node.low
    } else {
      ending.push(node.team)
      id = node.high
    }
  }

  ending
}

// Undoes `at`. Returns the index of the remaining division that has just these teams, if there is
// one. They may come in any order, but each has to have its members in the class's order.
pub fn Divisions.index_of(self, teams: [Team]) -> Nat? {
  claim if result is some(index) { @has_just(teams, index.value()) }
  claim if @lists_teams_once() {
    every wanted in 0..@remaining().size {
      if @has_just(teams, wanted) { result is some(index) and index.value() == wanted }
    }
  }

  var left = Set.of(teams), id = @diagram.root, index = Nat.zero()
  spec var taken = Ending()
  while id >= terminal_count {
    invariant is_at_node(self, id, taken, index.value())
    invariant every team: Team {
      left.has(team) == (teams.has(team) and not @diagram.teams.named(taken).has(team))
    }

    invariant every team in taken { teams.has(@diagram.teams.listed(team)) }
    invariant is_on_course(self, teams, id, index.value())

    node = @filter.apply(@diagram.nodes, id)
    proof follow_edges(self, id, taken, index.value())
    proof stay_on_course(self, teams, id, taken, index.value())
    if left.swap_remove(@diagram.teams.team(node.team)) {
      spec taken = taken + [node.team]
      id = node.high
    } else {
      index = index.add(@counts.at(node.high))
      id = node.low
    }
  }

  if id == complete and left.is_empty() { index } else { none }
}
