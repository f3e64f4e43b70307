// Why a swap has only one result, whatever order the teams are in.
part of swap

proof fn one_swapped_team(before: Team, after: Team, rival: Team, one: PupilId, other: PupilId) {
  require after.members.is_sorted(), rival.members.is_sorted()
  require is_swapped(before, after, one, other)

  claim is_swapped(before, rival, one, other) == (rival == after)

  if is_swapped(before, rival, one, other) {
    permutation_sorted(after.members, rival.members, (a, b) => a < b)
  }
}

proof fn one_result(
  divisions: Divisions,
  teams: [Team],
  swapped: [Team],
  from: Int,
  to: Int,
  one: PupilId,
  other: PupilId,
) {
  spec before = divisions.teams_at(from)
  spec after = divisions.teams_at(to)

  require divisions.has_just(teams, from), 0 <= to < divisions.remaining().size
  require swapped.size == teams.size,
    every at in 0..teams.size {
      is_swapped(teams[at], swapped[at], one, other) and swapped[at].members.is_sorted()
    }

  claim are_swapped(before, after, one, other) == divisions.has_just(swapped, to)

  prove every at in 0..teams.size {
    every changed in after {
      is_swapped(teams[at], changed, one, other) == (changed == swapped[at])
    }
  } by {
    one_swapped_team(teams[at], swapped[at], changed, one, other)
  }
}
