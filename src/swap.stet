// Has two pupils change places in a division, and finds the result among those that remain.
import big { Nat }
import ./class { ProjectId, PupilId }
import ./divisions { Divisions }
import ./rules { Team, TeamFault }

pub type SwapError =
  | same_team
  | not_allowed(ProjectId, TeamFault)
  | in_fixed_team(PupilId)
  | not_best

// Returns the result's index. A result that isn't a remaining division has none, and is refused.
pub fn swapped_index(divisions: Divisions, index: Nat, one: PupilId, other: PupilId) -> Nat {
  teams = divisions.at(index)
  if teams.any(team => team.members.has(one) and team.members.has(other)) {
    fail SwapError.same_team
  }

  swapped = teams.map(team => swap_in(team, one, other))
  divisions.index_of(swapped) else fail why_missing(divisions, swapped, one, other)
}

// Returns the team with either pupil in place of the other.
fn swap_in(team: Team, one: PupilId, other: PupilId) -> Team {
  members = team.members.map(pupil => if pupil == one {
    other
  } else if pupil == other {
    one
  } else {
    pupil
  })

  Team { project: team.project, members: members.sorted() }
}

// A swap keeps the sizes and numbers of teams, so these are all the reasons that there can be.
// Those that the teacher can lift by another question come last.
fn why_missing(divisions: Divisions, swapped: [Team], one: PupilId, other: PupilId) -> SwapError {
  for team in swapped {
    if rules.team_fault(divisions.class, team) is some(fault) {
      return :not_allowed(team.project, fault)
    }
  }

  for pupil in [min(one, other), max(one, other)] {
    if divisions.fixed.any(team => team.members.has(pupil)) { return :in_fixed_team(pupil) }
  }

  if not divisions.is_best_on() { panic("the diagram lacks an allowed division") }
  :not_best
}
