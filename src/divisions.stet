// The divisions of a class that remain, and what can be asked about them.
import big { Nat }
import ./budget { Budget, MemoryLimit }
import ./class { Class }
import ./counts { Counts }
import ./diagram { Diagram }

pub type Divisions {
  pub readonly class: Class,
  diagram: Diagram,
  is_open: List<Bool>,
  counts: Counts,
}

// Fails with TooComplex unless the whole diagram and its counts fit within the limit.
pub fn Divisions.new(take class: Class, limit: MemoryLimit) -> Divisions {
  var budget = Budget.new(limit)
  diagram = Diagram.new(class, edit budget)
  budget.spend(diagram.teams.count())
  is_open = List.filled(diagram.teams.count(), true)
  counts = Counts.new(diagram.nodes, is_open, edit budget)
  Divisions { class, diagram, is_open, counts }
}

pub fn Divisions.count(self) -> Nat { @counts.at(@diagram.root) }
