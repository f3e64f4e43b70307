// Finds the teams that are in a remaining division, and from those, who can still work together.
part of divisions

// Visits every allowed team, or just those that are in a remaining division, in the class's order.
pub fn Divisions.each_team(self, only_possible: Bool, visit: fn(Team)) {
  for id in @team_ids(only_possible) { visit(@diagram.teams.team(id)) }
}

fn Divisions.team_ids(self, only_possible: Bool) -> List<TeamId> {
  claim every id: TeamId {
    result.count_of(id)
      == Int(id < @diagram.teams.count() and (@is_possible(id) or not only_possible))
  }

  teams = @diagram.teams
  var ids = List<TeamId>()
  for id, is_possible in @possible_teams() {
    invariant every other: TeamId {
      ids.count_of(other) == Int(other < id and (@is_possible(other) or not only_possible))
    }

    if is_possible or not only_possible { ids.push(u32(id)) }
  }

  ids.sort_with(
    (a, b) => (teams.project(a), teams.members(a)) < (teams.project(b), teams.members(b))
  )
  ids
}

// Returns whether each team is in a remaining division. It is if one of its nodes can be reached
// from the root by open edges, and has an ending below its high edge.
fn Divisions.possible_teams(self) -> List<Bool> {
  claim result.size == @diagram.teams.count()
  claim every id, is_possible in result { is_possible == @is_possible(id) }

  nodes = @diagram.nodes
  var is_possible = List.filled(@filter.is_open.size, false)
  var is_reached = List.filled(nodes.size, false)
  is_reached[@diagram.root] = true
  for id in reverse terminal_count..nodes.size {
    // Each possible team has been found, or is below a node that has been reached but not tried.
    invariant every team, is_found in is_possible {
      is_used(nodes, @filter, @diagram.root, team)
        == (is_found or any waiting in 0..id {
          is_reached[waiting] and is_used(nodes, @filter, waiting, team)
        })
    }

    if not is_reached[id] { continue }
    prove every team in 0..is_possible.size { follows_children(nodes, @filter, id, team) } by {
      uses_of_node(nodes, @filter, id, team)
    }

    node = @filter.apply(nodes, id)
    is_reached[node.low] = true
    is_reached[node.high] = true
    is_possible[node.team] = is_possible[node.team] or not @counts.is_zero(node.high)
  }

  prove every team in 0..is_possible.size {
    not is_used(nodes, @filter, 0, team) and not is_used(nodes, @filter, 1, team)
  }

  prove every team in 0..is_possible.size {
    is_used(nodes, @filter, @diagram.root, team) == @is_possible(team)
  }

  is_possible
}

// Returns a table of whether two different pupils share a team in some remaining division.
pub fn Divisions.partners(self) -> List<List<Bool>> {
  claim result.size == @class.pupils.size
  claim is_table_of(result, (one, other) => @are_partners(one, other))

  pupil_count = @class.pupils.size
  var partners = List.filled(pupil_count, List.filled(pupil_count, false))
  possible = @possible_teams()
  for id, is_possible in possible {
    invariant is_table_of(partners, (one, other) => @pairs_among(possible[..id], one, other))

    if not is_possible { continue }
    members = @diagram.teams.members(id)
    for done, pupil in members {
      invariant is_table_of(partners, (one, other) => {
        @pairs_among(possible[..id], one, other)
          or (includes(members[..done], one) and pairs(members, one, other))
      })

      mark_partners(edit partners[pupil], pupil, members)
    }
  }

  prove every one in 0..pupil_count {
    every other in 0..pupil_count {
      @pairs_among(possible, one, other) == @are_partners(one, other)
    }
  }

  partners
}

fn mark_partners(edit row: [Bool], pupil: PupilId, members: [PupilId]) {
  claim every other in 0..row.size {
    row[other] == if includes(members, other) { other != pupil } else { (old row)[other] }
  }

  for other in members { row[other] = other != pupil }
}

// One of the flagged teams has both pupils.
spec fn Divisions.pairs_among(self, flags: [Bool], one: Int, other: Int) -> Bool {
  any id in 0..flags.size {
    flags[id] and pairs(@diagram.teams.listed(id).members, one, other)
  }
}

// The table is square, and each cell is what `cell` gives for its row and column.
spec fn is_table_of(rows: [List<Bool>], cell: fn(Int, Int) -> Bool) -> Bool {
  every i, row in rows {
    row.size == rows.size and every j in 0..row.size { row[j] == cell(i, j) }
  }
}
