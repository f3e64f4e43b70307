// Changes which divisions remain, as teams are fixed and released, and best is turned on and off.
//
// A division places each pupil once, so it has a given team exactly when it has no other team with
// any of those pupils. Fixing a team therefore just closes the high edges of its rivals' nodes.
// While best is on, the edges that only lead to worse divisions are closed as well.
part of divisions

pub type FixError =
  | not_allowed(TeamFault)
  | already_fixed(PupilId)
  | not_fixed(PupilId)
  | leaves_none

// Keeps just the divisions that have this team, and chooses the best afresh if that's on. If none
// has it and every fixed team, best or not, it fails and changes nothing.
pub fn Divisions.fix(edit self, team: Team) {
  spec with_team = (old self).eligible().filter(ending => (old self).has_team(ending, team))
  spec is_free = every other in old @fixed {
    every pupil in team.members { not other.members.has(pupil) }
  }

  claim if (old self).places_everyone_once() {
    succeeds == (rules.is_allowed(old @class, team) and is_free and with_team.size > 0)
      and if succeeds { @eligible() == with_team }
  }

  claim @is_best_on == old @is_best_on

  claim if succeeds {
    @fixed.last() is some(newest) and is_same_team(newest, team) and @fixed == old @fixed + [newest]
  }

  claim if fails {
    @fixed == old @fixed and @remaining() == (old self).remaining()
  }

  if rules.team_fault(@class, team) is some(fault) { fail FixError.not_allowed(fault) }
  for pupil in team.members {
    if @fixed.any(other => other.members.has(pupil)) { fail FixError.already_fixed(pupil) }
  }

  spec start = self
  earlier = @fixed
  sorted = Team { ..team, members: team.members.sorted() }
  @narrow(earlier + [sorted], @is_best_on)
  proof one_more_fixed(start, self, team, @fixed[earlier.size])
  if @count().is_zero() {
    @narrow(earlier, @is_best_on)
    prove @filter.is_open == start.filter.is_open
    fail FixError.leaves_none
  }
}

// Releases the fixed team that has this pupil, and no other.
pub fn Divisions.unfix(edit self, pupil: PupilId) {
  claim match (old @fixed).find_where(team => team.members.has(pupil)) {
    some(position) => succeeds and @fixed == (old @fixed).without(position)
    none => fails and identical(self, old self)
  }

  claim @is_best_on == old @is_best_on
  claim @has_lost_none(old self) by { fewer_fixed(old self, self) }

  position = @fixed.find_where(team => team.members.has(pupil)) else fail FixError.not_fixed(pupil)
  @narrow(@fixed[..position] + @fixed[position + 1..], @is_best_on)
}

// While this is on, only the best remain, of the divisions that have every fixed team.
pub fn Divisions.set_best(edit self, is_on: Bool) {
  claim @is_best_on == is_on and @fixed == old @fixed
  claim @has_lost_none(old self) by { fewer_fixed(old self, self) }

  @narrow(@fixed, is_on)
}

// Works out what remains from scratch, so that earlier questions leave no trace.
fn Divisions.narrow(edit self, take fixed: List<Team>, is_best_on: Bool) {
  proved require every team in fixed { can_be_fixed(team, @class.pupils.size) }
  claim @fixed == fixed and @is_best_on == is_best_on

  teams = @diagram.teams
  for id in 0..teams.count() {
    members = teams.members(id)
    @filter.is_open[id] = fixed.all(team => {
      is_same = team.project == teams.project(id) and team.members == members
      is_same or not members.any(pupil => team.members.has(pupil))
    })
  }

  @fixed = fixed
  @is_best_on = is_best_on
  @filter.cuts.clear()
  proof uncut_endings(@diagram.nodes, @filter, @diagram.root)
  @best_grants = if is_best_on {
    keep_best(@class, @diagram, edit @filter, edit @counts.scratch(@diagram.nodes.size))
  } else {
    []
  }

  @counts.recount(@diagram.nodes, @filter)
}

// After any questions, what remains is exactly the divisions that have every fixed team, or with
// best on, those of them that none of them beats. They keep the diagram's order, so their numbers
// don't depend on the order of the questions either.
pub proof fn remaining_have_the_fixed_teams(divisions: Divisions) {
  spec with_fixed = divisions.all().filter(division => {
    every team in divisions.fixed { divisions.has_team(division, team) }
  })

  require divisions.places_everyone_once()

  claim divisions.eligible() == with_fixed
  claim divisions.remaining()
    == if divisions.is_best_on {
      best_of(divisions.class, divisions.diagram.teams, with_fixed)
    } else {
      with_fixed
    }

  prove every division in divisions.all() {
    is_all_open(division, divisions.filter.is_open)
      == every team in divisions.fixed { divisions.has_team(division, team) }
  } by {
    open_means_fixed(divisions, division)
  }
}
