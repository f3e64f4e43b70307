// What makes a team or a division allowed, stated plainly. The search that builds the diagram
// shares no code with this module, so this can check its answers.
import ./class { Class, Limits, ProjectId, PupilId }

pub data Team { project: ProjectId, members: List<PupilId> }

pub type TeamFault =
  | closed
  | wrong_size
  | not_signed_up(PupilId)
  | wish_left_out(PupilId)
  | kept_apart(PupilId, PupilId)

// Returns the first reason that a team isn't allowed, or none if it is.
pub fn team_fault(class: Class, team: Team) -> TeamFault? {
  claim (result is none) == is_allowed(class, team)

  project = class.projects[team.project]
  if project.is_closed() { return :closed }
  if not is_in_range(team.members.size, project.team_size) { return :wrong_size }
  for member in team.members {
    pupil = class.pupils[member]
    if not pupil.projects.has(team.project) {
      if pupil.left_out.has(team.project) { return :wish_left_out(member) }
      return :not_signed_up(member)
    }

    for other in team.members {
      if pupil.apart_from.has(other) { return :kept_apart(member, other) }
    }
  }

  none
}

pub fn is_division(class: Class, teams: [Team]) -> Bool {
  claim result
    == ((every team in teams { is_allowed(class, team) })
      and (every pupil in 0..class.pupils.size { times_placed(teams, pupil) == 1 })
      and (every id, project in class.projects {
        project.team_count.least
          <= teams.count(team => team.project == id)
          <= project.team_count.most
      }))

  // Nobody has to work with someone that either of them must be kept from.
  claim if result {
    every team in teams {
      every member in team.members {
        every other in class.pupils[member].apart_from { not team.members.has(other) }
      }
    }
  }

  for team in teams {
    if team_fault(class, team) is not none { return false }
  }

  for pupil in 0..class.pupils.size {
    if teams.sum(team => team.members.count(member => member == pupil)) != 1 { return false }
  }

  for id, project in class.projects {
    if not is_in_range(teams.count(team => team.project == id), project.team_count) { return false }
  }

  true
}

fn is_in_range(number: Int, limits: Limits) -> Bool { limits.least <= number <= limits.most }

pub spec fn is_allowed(class: Class, team: Team) -> Bool {
  class.projects.get(team.project) is some(project)
    and project.team_count.most > 0
    and project.team_size.least <= team.members.size <= project.team_size.most
    and every member in team.members {
      class.pupils.get(member) is some(pupil)
        and pupil.projects.has(team.project)
        and every other in team.members { not pupil.apart_from.has(other) }
    }
}

pub spec fn times_placed(teams: [Team], pupil: Int) -> Int {
  teams.sum(team => team.members.count(member => member == pupil))
}

// They're on the same project and have the same pupils, in any order.
pub spec fn is_same_team(one: Team, other: Team) -> Bool {
  one.project == other.project and is_permutation(one.members, other.members)
}
