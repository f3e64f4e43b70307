// The terms that the claims about divisions are written in. None of this is compiled.
part of divisions

// Lists all the divisions in the diagram, whatever is fixed. Each is a list of teams' ids.
pub spec fn Divisions.all(self) -> List<Ending> { endings(@diagram.nodes, @diagram.root) }

// Lists the divisions that would remain with best off.
pub spec fn Divisions.eligible(self) -> List<Ending> {
  @all().filter(division => is_all_open(division, @filter.is_open))
}

// Lists the divisions that remain, in the order of their numbers.
pub spec fn Divisions.remaining(self) -> List<Ending> {
  open_endings(@diagram.nodes, @filter, @diagram.root)
}

// The teams of the remaining division with this index.
pub spec fn Divisions.teams_at(self, index: Int) -> List<Team> {
  claim every team in result { team.members.is_sorted() }

  @diagram.teams.named(@remaining().get(index) else [])
}

// A division with this index remains, and it has these teams and no others, in any order.
pub spec fn Divisions.has_just(self, teams: [Team], index: Int) -> Bool {
  0 <= index < @remaining().size
    and (every team in teams { @teams_at(index).has(team) })
    and every team in @teams_at(index) { teams.has(team) }
}

pub spec fn Divisions.has_team(self, division: Ending, team: Team) -> Bool {
  any id in division { is_same_team(@diagram.teams.listed(id), team) }
}

// Some remaining division has this team.
pub spec fn Divisions.is_possible(self, id: Int) -> Bool {
  any division in @remaining() { includes(division, id) }
}

// Some remaining division has these two different pupils in one team.
pub spec fn Divisions.are_partners(self, one: Int, other: Int) -> Bool {
  any division in @remaining() {
    any id in division { pairs(@diagram.teams.listed(id).members, one, other) }
  }
}

spec fn pairs(members: [PupilId], one: Int, other: Int) -> Bool {
  one != other and includes(members, one) and includes(members, other)
}

// Each division that remained before still does, unless best is on and leaves it out.
pub spec fn Divisions.has_lost_none(self, before: Divisions) -> Bool {
  every division in before.remaining() {
    @remaining().has(division) or (@is_best_on and @eligible().has(division))
  }
}

// Every division places each pupil once. This is only tested, so the claims that need it say so.
pub spec fn Divisions.places_everyone_once(self) -> Bool {
  every division in @all() {
    is_partition(@diagram.teams.named(division), @class.pupils.size)
  }
}

// No team is listed twice. This is only tested, so the claims that need it say so.
pub spec fn Divisions.lists_teams_once(self) -> Bool {
  every id in 0..@diagram.teams.count() {
    every earlier in 0..id { @diagram.teams.listed(earlier) != @diagram.teams.listed(id) }
  }
}
