// Has two pupils change places in a division, and finds the result among those that remain.
part proofs/swapping

import big { Nat }
import ./class { ProjectId, PupilId }
import ./divisions { Divisions }
import ./rules { Team, TeamFault }

pub type SwapError =
  | same_team
  | not_allowed(ProjectId, TeamFault)
  | in_fixed_team(PupilId)
  | not_best

// The pupil whose place this one takes. For all but the two, that's their own.
spec fn counterpart(pupil: PupilId, one: PupilId, other: PupilId) -> PupilId {
  if pupil == one { other } else if pupil == other { one } else { pupil }
}

// The team is on the same project as before, and has each pupil in place of their counterpart.
spec fn is_swapped(before: Team, after: Team, one: PupilId, other: PupilId) -> Bool {
  after.project == before.project and every pupil: PupilId {
    after.members.count_of(pupil) == before.members.count_of(counterpart(pupil, one, other))
  }
}

spec fn are_swapped(before: [Team], after: [Team], one: PupilId, other: PupilId) -> Bool {
  (every team in before {
    any changed in after { is_swapped(team, changed, one, other) }
  })
    and every changed in after {
      any team in before { is_swapped(team, changed, one, other) }
    }
}

// Both indexes are of remaining divisions. The two pupils are in different teams of the first, and
// in the second they've changed places, and nobody else has moved.
spec fn is_swap(divisions: Divisions, from: Int, to: Int, one: PupilId, other: PupilId) -> Bool {
  (before, after) = (divisions.teams_at(from), divisions.teams_at(to))
  0 <= from < divisions.remaining().size
    and 0 <= to < divisions.remaining().size
    and (every team in before { not (team.members.has(one) and team.members.has(other)) })
    and are_swapped(before, after, one, other)
}

// With the claims on `swapped_index`, this says that swapping the same two again is accepted, and
// gives the first index back. The order of the pupils makes no difference either.
pub proof fn swapping_back(divisions: Divisions, from: Int, to: Int, one: PupilId, other: PupilId) {
  require is_swap(divisions, from, to, one, other)

  claim is_swap(divisions, to, from, one, other)
  claim is_swap(divisions, from, to, other, one)
}

// Returns the result's index. A result that isn't a remaining division has none, and is refused.
pub fn swapped_index(divisions: Divisions, index: Nat, one: PupilId, other: PupilId) -> Nat {
  claim if succeeds {
    is_swap(divisions, index.value(), result.value(), one, other)
  }

  claim if divisions.lists_teams_once() {
    every to in 0..divisions.remaining().size {
      if is_swap(divisions, index.value(), to, one, other) { succeeds and result.value() == to }
    }
  }

  teams = divisions.at(index)
  if teams.any(team => team.members.has(one) and team.members.has(other)) {
    fail SwapError.same_team
  }

  swapped = teams.map(team => swap_in(team, one, other))
  prove every to in 0..divisions.remaining().size {
    is_swap(divisions, index.value(), to, one, other) == divisions.has_just(swapped, to)
  } by {
    one_result(divisions, teams, swapped, index.value(), to, one, other)
  }

  divisions.index_of(swapped) else fail why_missing(divisions, swapped, one, other)
}

// Returns the team with either pupil in place of the other.
fn swap_in(team: Team, one: PupilId, other: PupilId) -> Team {
  claim is_swapped(team, result, one, other) and result.members.is_sorted()

  members = team.members.map(pupil => {
    if pupil == one { other } else if pupil == other { one } else { pupil }
  })

  Team { project: team.project, members: members.sorted() }
}

// A swap keeps the sizes and numbers of teams, so these are all the reasons that there can be.
// Those that the teacher can lift by another question come last.
fn why_missing(divisions: Divisions, swapped: [Team], one: PupilId, other: PupilId) -> SwapError {
  for team in swapped {
    if rules.team_fault(divisions.class, team) is some(fault) {
      return :not_allowed(team.project, fault)
    }
  }

  for pupil in [min(one, other), max(one, other)] {
    if divisions.fixed.any(team => team.members.has(pupil)) { return :in_fixed_team(pupil) }
  }

  if not divisions.is_best_on { panic("the diagram lacks an allowed division") }
  :not_best
}
