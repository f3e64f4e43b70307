// The divisions of a class that remain, and what can be asked about them.
import big { Nat }
import ./budget { Budget, MemoryLimit }
import ./class { Class }
import ./counts { Counts }
import ./diagram { Diagram, complete }
import ./rules { Team }

pub type Divisions {
  pub readonly class: Class,
  diagram: Diagram,
  is_open: List<Bool>,
  counts: Counts,
}

// Fails with TooComplex unless the whole diagram and its counts fit within the limit.
pub fn Divisions.new(take class: Class, limit: MemoryLimit) -> Divisions {
  var budget = Budget.new(limit)
  diagram = Diagram.new(class, edit budget)
  budget.spend(diagram.teams.count())
  is_open = List.filled(diagram.teams.count(), true)
  counts = Counts.new(diagram.nodes, is_open, edit budget)
  Divisions { class, diagram, is_open, counts }
}

pub fn Divisions.count(self) -> Nat { @counts.at(@diagram.root) }

// Returns a different division for each index below the count, with its teams in the class's order.
pub fn Divisions.at(self, index: Nat) -> List<Team> {
  require index.compare(@count()) < 0
  claim rules.is_division(@class, result)

  // At each node, the endings that have its team are numbered before those that don't.
  var teams = List<Team>(), id = @diagram.root, rest = index
  while id != complete {
    node = @diagram.nodes[id]
    with_team = if @is_open[node.team] { @counts.at(node.high) } else { Nat.zero() }
    if rest.checked_sub(with_team) is some(beyond) {
      rest = beyond
      id = node.low
    } else {
      teams.push(@diagram.teams.team(node.team))
      id = node.high
    }
  }

  teams.sort_by(team => (team.project, team.members[0]))
  if not rules.is_division(@class, teams) {
    panic("the diagram has a division that breaks the rules")
  }

  teams
}
