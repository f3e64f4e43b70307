// Why settling the wish numbers from the highest down leaves exactly the unbeaten divisions.
part of best

// The project is among the pupil's wishes at these positions.
spec fn is_wish_within(
  class: Class,
  member: PupilId,
  project: ProjectId,
  first: Int,
  end: Int,
) -> Bool {
  class.pupils.get(member) is some(pupil)
    and any position in first..end { pupil.projects.get(position) == project }
}

spec fn members_within(class: Class, team: Team, first: Int, end: Int) -> Int {
  team.members.count(member => is_wish_within(class, member, team.project, first, end))
}

spec fn are_counted(class: Class, teams: TeamList, first: Int, end: Int, counts: [u32]) -> Bool {
  every id in 0..teams.count() {
    counts.get(id) == members_within(class, teams.listed(id), first, end)
  }
}

// For the wish numbers above `end`, the kept divisions are those that have the grants, and no
// division does better.
spec fn is_settled(
  class: Class,
  teams: TeamList,
  all: [Ending],
  kept: [Ending],
  grants: [Size],
  end: Int,
) -> Bool {
  kept == all.filter(division => has_grants(class, teams, division, grants, end + 1))
    and (kept.size > 0) == (all.size > 0)
    and every division in all { does_no_better(class, teams, division, grants, end) }
}

spec fn does_no_better(
  class: Class,
  teams: TeamList,
  division: Ending,
  grants: [Size],
  end: Int,
) -> Bool {
  every wish: Int {
    if wish > end and has_grants(class, teams, division, grants, wish + 1) {
      getting(class, teams, division, wish) >= granted(grants, wish)
    }
  }
}

proof fn nothing_is_settled(class: Class, teams: TeamList, all: [Ending], grants: [Size]) {
  require every pupil in class.pupils { pupil.projects.size <= grants.size }
  claim is_settled(class, teams, all, all, grants, grants.size)

  prove every division in all {
    every wish: Int {
      if wish > grants.size { getting(class, teams, division, wish) == 0 }
    }
  }
}

proof fn team_weight(class: Class, team: Team, first: Size, end: Size) {
  spec within = members_within(class, team, first, end)

  claim (within == 0)
    == every wish in first + 1..end + 1 { members_getting(class, team, wish) == 0 }
  claim if first == end - 1 { within == members_getting(class, team, end) }

  if team.members.first_where(member => is_wish_within(class, member, team.project, first, end))
      is some(member) {
    if range_list(first, end).first_where(at => is_wish(class, member, team.project, at + 1))
        is some(at) {
      prove members_getting(class, team, at + 1) > 0
    }
  }
}

proof fn division_weight(
  class: Class,
  teams: TeamList,
  division: Ending,
  weights: [u32],
  first: Size,
  end: Size,
) {
  require weights.size == teams.count(), are_counted(class, teams, first, end, weights)

  claim weight(division, weights) >= 0
  claim (weight(division, weights) == 0)
    == every wish in first + 1..end + 1 { getting(class, teams, division, wish) == 0 }
  claim if first == end - 1 {
    weight(division, weights) == getting(class, teams, division, end)
  }

  if division.last() is some(last) {
    earlier = division[..division.size - 1]
    division_weight(class, teams, earlier, weights, first, end)
    team_weight(class, teams.listed(last), first, end)
  }
}

// The wishes at these positions are the next to be settled, and `fewest` pupils get any of them.
spec fn is_round(before: [Size], after: [Size], first: Int, end: Int, fewest: Int) -> Bool {
  0 <= first < end and (fewest == 0 or first == end - 1) and every wish: Int {
    if wish > first {
      granted(after, wish) == if wish > end { granted(before, wish) } else { fewest }
    }
  }
}

proof fn one_division_settles(
  class: Class,
  teams: TeamList,
  division: Ending,
  before: [Size],
  after: [Size],
  weights: [u32],
  first: Size,
  end: Size,
  fewest: Int,
) {
  spec was_kept = has_grants(class, teams, division, before, end + 1)

  require weights.size == teams.count(), are_counted(class, teams, first, end, weights)
  require is_round(before, after, first, end, fewest)
  require does_no_better(class, teams, division, before, end)
  require not was_kept or fewest <= weight(division, weights)

  claim has_grants(class, teams, division, after, first + 1)
    == (was_kept and weight(division, weights) == fewest)
  claim does_no_better(class, teams, division, after, first)

  division_weight(class, teams, division, weights, first, end)
}

proof fn settle_more(
  class: Class,
  teams: TeamList,
  all: [Ending],
  kept: [Ending],
  before: [Size],
  after: [Size],
  weights: [u32],
  first: Size,
  end: Size,
  fewest: Int,
) {
  require weights.size == teams.count(), are_counted(class, teams, first, end, weights)
  require is_round(before, after, first, end, fewest), is_least_weight(fewest, kept, weights)
  require is_settled(class, teams, all, kept, before, end)

  claim is_settled(class, teams, all, of_weight(kept, weights, fewest), after, first)

  prove every division in all {
    has_grants(class, teams, division, after, first + 1)
        == (has_grants(class, teams, division, before, end + 1)
          and weight(division, weights) == fewest)
      and does_no_better(class, teams, division, after, first)
  } by {
    one_division_settles(class, teams, division, before, after, weights, first, end, fewest)
  }

  filter_twice(
    all,
    division => has_grants(class, teams, division, before, end + 1),
    division => weight(division, weights) == fewest,
    division => has_grants(class, teams, division, after, first + 1),
  )
}

// A division that has the grants from some wish number up either has them all, or is beaten.
proof fn has_grants_or_loses(
  class: Class,
  teams: TeamList,
  winner: Ending,
  division: Ending,
  grants: [Size],
  end: Size,
) {
  require has_grants(class, teams, winner, grants, 1),
    does_no_better(class, teams, division, grants, 0)
  require has_grants(class, teams, division, grants, end + 1)
  decreases end

  claim has_grants(class, teams, division, grants, 1) or beats(class, teams, winner, division)

  if end > 0 {
    if getting(class, teams, division, end) == granted(grants, end) {
      has_grants_or_loses(class, teams, winner, division, grants, end - 1)
    }
  }
}

proof fn settled_are_best(
  class: Class,
  teams: TeamList,
  all: [Ending],
  kept: [Ending],
  grants: [Size],
) {
  require every pupil in class.pupils { pupil.projects.size <= grants.size }
  require grants.size <= Size.max_items(), is_settled(class, teams, all, kept, grants, 0)
  claim kept == best_of(class, teams, all)

  if kept.first() is some(winner) {
    prove every division in all {
      has_grants(class, teams, division, grants, 1) or beats(class, teams, winner, division)
    } by {
      has_grants_or_loses(class, teams, winner, division, grants, grants.size)
    }

    filter_same(
      all,
      division => has_grants(class, teams, division, grants, 1),
      division => not any other in all { beats(class, teams, other, division) },
    )
  }
}
