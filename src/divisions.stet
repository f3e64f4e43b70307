// The divisions of a class that remain, and what can be asked about them.
//
// A division places each pupil once, so it has a given team exactly when it has no other team with
// any of those pupils. Fixing a team therefore just closes the high edges of its rivals' nodes.
// That needs no new nodes, so it can't run out of memory, and it's easily undone.
import big { Nat }
import ./budget { Budget, MemoryLimit, share_for_tables }
import ./class { Class, PupilId }
import ./counts { Counts }
import ./diagram { Diagram, complete, terminal_count }
import ./endings { Ending, is_all_open, open_endings, open_endings_differ, open_endings_of_node }
import ./rules { Team, TeamFault }
import ./team_list { TeamId }

// The most memory that a question needs: a flag for each node, and for each team two flags, an id
// and room to sort it. It's set aside at the start, so that a class that's accepted can be asked
// anything.
const question_bytes_per_node = 1
const question_bytes_per_team = 10

pub type Divisions {
  pub readonly class: Class,
  diagram: Diagram,
  fixed: List<Team> = [],
  // For each allowed team, false if it would take a pupil away from a fixed one.
  is_open: List<Bool>,
  counts: Counts,
}
  claim @is_open.size == @diagram.teams.count()
  claim @counts.are_exact(@diagram.nodes, @is_open)

// Lists the divisions that remain, in the order of their numbers. Each is a list of teams' ids.
pub spec fn Divisions.remaining(self) -> List<Ending> {
  open_endings(@diagram.nodes, @is_open, @diagram.root)
}

pub type FixError =
  | not_allowed(TeamFault)
  | already_fixed(PupilId)
  | not_fixed(PupilId)
  | leaves_none

// Fails with TooComplex unless the whole diagram and its counts fit within the limit.
pub fn Divisions.new(take class: Class, limit: MemoryLimit) -> Divisions {
  var budget = Budget.new(share_for_tables(limit))
  diagram = Diagram.new(class, edit budget)
  budget.spend(diagram.nodes.size * question_bytes_per_node)
  budget.spend(diagram.teams.count() * question_bytes_per_team)
  budget.spend(class.pupils.size * class.pupils.size)  // This is for the table of partners.
  is_open = List.filled(diagram.teams.count(), true)
  counts = Counts.new(diagram.nodes, is_open, edit budget)
  Divisions { class, diagram, is_open, counts }
}

pub fn Divisions.count(self) -> Nat {
  claim result.value() == @remaining().size

  @counts.at(@diagram.root)
}

// Returns a different division for each index below the count, with its teams in the class's order.
pub fn Divisions.at(self, index: Nat) -> List<Team> {
  require index.compare(@count()) < 0
  claim @is_at(result, index.value())
  claim rules.is_division(@class, result)

  var teams = @ending_at(index).map(id => @diagram.teams.team(id))
  teams.sort_by(team => (team.project, team.members[0]))
  if not rules.is_division(@class, teams) {
    panic("the diagram has a division that breaks the rules")
  }

  teams
}

// These teams, in some order, are the remaining division with this index.
pub spec fn Divisions.is_at(self, teams: [Team], index: Int) -> Bool {
  @remaining().get(index) is some(ending) and is_permutation(teams, @diagram.teams.named(ending))
}

// No two indexes give the same division: the earlier one has a team that the later doesn't.
pub proof fn each_has_its_own_index(
  divisions: Divisions,
  earlier: [Team],
  later: [Team],
  i: Int,
  j: Int,
) {
  spec teams = divisions.diagram.teams

  require teams.has_no_repeats()
  require divisions.is_at(earlier, i), divisions.is_at(later, j), i < j

  claim any team in earlier { not later.has(team) }

  (one, other) = (divisions.remaining()[i], divisions.remaining()[j])
  open_endings_differ(divisions.diagram.nodes, divisions.is_open, divisions.diagram.root, i, j)
  if one.first_where(id => not other.has(id)) is some(id) {
    prove teams.named(one).has(teams.listed(id)) and not teams.named(other).has(teams.listed(id))
    permutation_has_same_items(later, teams.named(other))
  }
}

fn Divisions.ending_at(self, index: Nat) -> Ending {
  proved require index.value() < @remaining().size
  claim result == @remaining()[index.value()]

  // At each node, the endings that have its team are numbered before those that don't.
  var ending = Ending(), id = @diagram.root, rest = index
  while id != complete {
    spec below = open_endings(@diagram.nodes, @is_open, id)

    invariant id < @diagram.nodes.size and rest.value() < below.size
    invariant ending + below[rest.value()] == @remaining()[index.value()]

    node = @diagram.nodes[id]
    proof open_endings_of_node(@diagram.nodes, @is_open, id)
    with_team = if @is_open[node.team] { @counts.at(node.high) } else { Nat.zero() }
    if rest.checked_sub(with_team) is some(beyond) {
      rest = beyond
      id = node.low
    } else {
      ending.push(node.team)
      id = node.high
    }
  }

  ending
}

// Visits every allowed team, or just those that are in a remaining division, in the class's order.
pub fn Divisions.each_team(self, only_possible: Bool, visit: fn(Team)) {
  teams = @diagram.teams
  var ids = List<TeamId>()
  for id, is_possible in @possible_teams() {
    if is_possible or not only_possible { ids.push(u32(id)) }
  }

  ids.sort_with(
    (a, b) => (teams.project(a), teams.members(a)) < (teams.project(b), teams.members(b))
  )
  for id in ids { visit(teams.team(id)) }
}

// Returns a table of whether two different pupils share a team in some remaining division.
pub fn Divisions.partners(self) -> List<List<Bool>> {
  pupil_count = @class.pupils.size
  var partners = List.filled(pupil_count, List.filled(pupil_count, false))
  for id, is_possible in @possible_teams() {
    if not is_possible { continue }
    members = @diagram.teams.members(id)
    for pupil in members {
      for other in members { partners[pupil][other] = other != pupil }
    }
  }

  partners
}

// Returns whether each team is in a remaining division. It is if one of its nodes can be reached
// from the root by open edges, and has an ending below its high edge.
fn Divisions.possible_teams(self) -> List<Bool> {
  nodes = @diagram.nodes
  var is_possible = List.filled(@is_open.size, false), is_reached = List.filled(nodes.size, false)
  is_reached[@diagram.root] = true
  for id in reverse terminal_count..nodes.size {
    if not is_reached[id] { continue }
    node = nodes[id]
    is_reached[node.low] = true
    if not @is_open[node.team] { continue }
    is_reached[node.high] = true
    is_possible[node.team] = is_possible[node.team] or not @counts.is_zero(node.high)
  }

  is_possible
}

// Keeps just the divisions that have this team. If there are none, it fails and changes nothing.
pub fn Divisions.fix(edit self, take team: Team) {
  if rules.team_fault(@class, team) is some(fault) { fail FixError.not_allowed(fault) }
  for pupil in team.members {
    if @fixed.any(other => other.members.has(pupil)) { fail FixError.already_fixed(pupil) }
  }

  team.members.sort()
  @fixed.push(team)
  @filter()
  if @count().is_zero() {
    @fixed.pop()
    @filter()
    fail FixError.leaves_none
  }
}

pub fn Divisions.unfix(edit self, pupil: PupilId) {
  position = @fixed.find_where(team => team.members.has(pupil)) else fail FixError.not_fixed(pupil)
  @fixed.remove(position)
  @filter()
}

fn Divisions.filter(edit self) {
  teams = @diagram.teams
  for id in 0..teams.count() {
    members = teams.members(id)
    @is_open[id] = @fixed.all(team => {
      is_same = team.project == teams.project(id) and team.members == members
      is_same or not members.any(pupil => team.members.has(pupil))
    })
  }

  @counts.recount(@diagram.nodes, @is_open)
}
