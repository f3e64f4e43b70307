// The divisions of a class that remain. This file has their state, and the parts in divisions/ have
// what can be asked of them.
part divisions/terms, divisions/numbering, divisions/partners, divisions/narrowing
part proofs/finding, proofs/fixing

import big { Nat }
import ./best { Grants, best_of, has_grants, keep_best }
import ./budget { Budget, MemoryLimit, share_for_tables }
import ./class { Class, PupilId }
import ./counts { Counts }
import ./diagram { Diagram, complete, starts_from, terminal_count }
import ./endings {
  Ending, endings, endings_rise, filter_twice, follows_children, includes, is_all_open, is_used,
  open_endings, open_endings_differ, open_endings_rise, uncut_endings, uses_of_node,
}
import ./filter { Filter }
import ./rules { Team, TeamFault, is_same_team, times_placed }
import ./team_list { TeamId }

// The most memory that a question needs: a flag and a cut for each node, and for each team two
// flags, an id and room to sort it. Choosing the best puts a weight in place of that id. It's all
// set aside at the start, so that a class that's accepted can be asked anything.
const question_bytes_per_node = 2
const question_bytes_per_team = 10

pub type Divisions {
  pub readonly class: Class,
  diagram: Diagram,
  pub readonly fixed: List<Team> = [],
  pub readonly is_best_on: Bool = false,
  // How many pupils get each wish in every remaining division. It's empty while best is off.
  pub readonly best_grants: Grants = [],
  // This closes each team that would take a pupil away from a fixed one, and has the cuts for best.
  filter: Filter,
  counts: Counts,
}
  claim every team in @fixed { can_be_fixed(team, @class.pupils.size) }
  claim @filter.is_open.size == @diagram.teams.count()
  claim every id, is_open in @filter.is_open {
    is_open == has_no_rival(@diagram.teams.listed(id), @fixed)
  }
  claim is_narrowed(@class, @diagram, @filter, @is_best_on, @best_grants)
  claim @counts.are_exact(@diagram.nodes, @filter)
  claim every method {
    identical(@class, old @class) and identical(@diagram, old @diagram)
  }

// The filter leaves the divisions whose teams are all open, or with best on, the best of those.
spec fn is_narrowed(
  class: Class,
  diagram: Diagram,
  filter: Filter,
  is_best_on: Bool,
  grants: Grants,
) -> Bool {
  eligible =
    endings(diagram.nodes, diagram.root).filter(ending => is_all_open(ending, filter.is_open))
  remaining = open_endings(diagram.nodes, filter, diagram.root)
  if not is_best_on { return remaining == eligible and grants.is_empty() }
  remaining == best_of(class, diagram.teams, eligible)
    and (remaining.size > 0) == (eligible.size > 0)
    and every division in remaining { has_grants(class, diagram.teams, division, grants, 1) }
}

// Fails with TooComplex unless the whole diagram and its counts fit within the limit.
pub fn Divisions.new(take class: Class, limit: MemoryLimit) -> Divisions {
  // Once a table hasn't fitted, no other is begun. The counts come last, so none is partial.
  claim before Budget.spend(_, _) { Budget.spend never failed }
  claim if succeeds {
    result.fixed.is_empty() and not result.is_best_on and result.remaining() == result.all()
  }

  var budget = Budget.new(share_for_tables(limit))
  diagram = Diagram.new(class, edit budget)
  budget.spend(diagram.nodes.size * question_bytes_per_node)
  budget.spend(diagram.teams.count() * question_bytes_per_team)
  budget.spend(class.pupils.size * class.pupils.size)  // This is for the table of partners.
  filter = Filter.all_open(diagram.teams.count())
  counts = Counts.new(diagram.nodes, filter, edit budget)
  proof endings_rise(diagram.nodes, diagram.teams.count(), diagram.root, 0)
  proof uncut_endings(diagram.nodes, filter, diagram.root)
  Divisions { class, diagram, filter, counts }
}

pub fn Divisions.count(self) -> Nat {
  claim result.value() == @remaining().size

  @counts.at(@diagram.root)
}
