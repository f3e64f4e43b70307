// Why closing a fixed team's rivals leaves exactly the divisions that have that team.
part of divisions

spec fn is_partition(teams: [Team], pupil_count: Int) -> Bool {
  every pupil in 0..pupil_count { times_placed(teams, pupil) == 1 }
}

spec fn can_be_fixed(team: Team, pupil_count: Int) -> Bool {
  team.members.size > 0
    and team.members.is_sorted()
    and every pupil in team.members { pupil < pupil_count }
}

spec fn is_rival(team: Team, fixed: Team) -> Bool {
  team != fixed and any pupil in team.members { fixed.members.has(pupil) }
}

spec fn has_no_rival(team: Team, fixed: [Team]) -> Bool {
  every other in fixed { not is_rival(team, other) }
}

// A pupil who is placed once is in some team, and isn't in two.
proof fn who_is_placed(teams: [Team], pupil: PupilId) {
  claim times_placed(teams, pupil) >= 0
  claim (times_placed(teams, pupil) > 0) == any team in teams { team.members.has(pupil) }
  claim if times_placed(teams, pupil) <= 1 {
    every j in 0..teams.size {
      every i in 0..j {
        not (teams[i].members.has(pupil) and teams[j].members.has(pupil))
      }
    }
  }

  if teams.last() is some(last) {
    earlier = teams[..teams.size - 1]
    who_is_placed(earlier, pupil)
  }
}

proof fn has_it_or_a_rival(teams: [Team], fixed: Team, pupil_count: Int) {
  require is_partition(teams, pupil_count), can_be_fixed(fixed, pupil_count)
  claim teams.has(fixed) == every team in teams { not is_rival(team, fixed) }

  if teams.has(fixed) {
    prove every team in teams {
      every pupil in team.members { team == fixed or not fixed.members.has(pupil) }
    } by {
      who_is_placed(teams, pupil)
    }
  } else {
    who_is_placed(teams, fixed.members[0])
  }
}

proof fn sorted_teams_are_equal(one: Team, other: Team) {
  require one.members.is_sorted(), other.members.is_sorted()
  claim is_same_team(one, other) == (one == other)

  if is_same_team(one, other) {
    permutation_sorted(one.members, other.members, (a, b) => a < b)
  }
}

proof fn has_team_or_a_rival(divisions: Divisions, division: Ending, fixed: Team) {
  spec teams = divisions.diagram.teams

  require is_partition(teams.named(division), divisions.class.pupils.size)
  require can_be_fixed(fixed, divisions.class.pupils.size)

  claim divisions.has_team(division, fixed)
    == every id in division { not is_rival(teams.listed(id), fixed) }

  has_it_or_a_rival(teams.named(division), fixed, divisions.class.pupils.size)
  prove every id in division {
    is_same_team(teams.listed(id), fixed) == (teams.listed(id) == fixed)
  } by {
    sorted_teams_are_equal(teams.listed(id), fixed)
  }
}

proof fn open_means_fixed(divisions: Divisions, division: Ending) {
  require divisions.places_everyone_once(), divisions.all().has(division)
  claim is_all_open(division, divisions.filter.is_open)
    == every team in divisions.fixed { divisions.has_team(division, team) }

  diagram = divisions.diagram
  endings_rise(diagram.nodes, diagram.teams.count(), diagram.root, 0)
  prove every team in divisions.fixed {
    divisions.has_team(division, team)
      == every id in division { not is_rival(diagram.teams.listed(id), team) }
  } by {
    has_team_or_a_rival(divisions, division, team)
  }
}

proof fn one_more_fixed(before: Divisions, after: Divisions, team: Team, sorted: Team) {
  require identical(after.class, before.class), identical(after.diagram, before.diagram)
  require after.fixed == before.fixed + [sorted], is_same_team(sorted, team)
  claim if before.places_everyone_once() {
    after.eligible() == before.eligible().filter(division => before.has_team(division, team))
  }

  if before.places_everyone_once() {
    prove every division in before.all() {
      is_all_open(division, after.filter.is_open)
        == (is_all_open(division, before.filter.is_open) and before.has_team(division, team))
    } by {
      open_means_fixed(after, division)

      prove after.has_team(division, sorted) == before.has_team(division, team)
    }

    filter_twice(
      before.all(),
      division => is_all_open(division, before.filter.is_open),
      division => before.has_team(division, team),
      division => is_all_open(division, after.filter.is_open),
    )
  }
}

proof fn fewer_fixed(before: Divisions, after: Divisions) {
  require identical(after.diagram, before.diagram)
  require every team in after.fixed { before.fixed.has(team) }
  claim after.has_lost_none(before)

  prove every division in before.remaining() { before.eligible().has(division) }
  prove every id, is_open in before.filter.is_open { after.filter.is_open[id] or not is_open }
  prove every division in before.eligible() { after.eligible().has(division) }
}
