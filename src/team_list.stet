// Lists the allowed teams. There can be millions, so their members are packed into one list.
import ./budget { Budget }
import ./candidates { Candidates }
import ./class { Class, ProjectId, PupilId }
import ./rules { Team }

// A position in a TeamList.
pub type TeamId = u32

type Entry { first_member: Size, size: u32, project: ProjectId }

const entry_bytes = 16
const member_bytes = 4

pub type TeamList { entries: List<Entry> = [], all_members: List<PupilId> = [] }
  claim every entry in @entries {
    entry.first_member + entry.size <= @all_members.size
      and @all_members[entry.first_member..entry.first_member + entry.size].is_sorted()
  }

// The team with this id, for claims.
pub spec fn TeamList.listed(self, id: Int) -> Team {
  claim result.members.is_sorted()

  entry = @entries.get(id) else return Team { project: 0, members: [] }
  members = @all_members.slice(entry.first_member, entry.first_member + entry.size) else []
  Team { project: entry.project, members }
}

pub spec fn TeamList.named(self, ids: [TeamId]) -> List<Team> { ids.map(id => @listed(id)) }

spec fn TeamList.bytes(self) -> Int {
  @entries.size * entry_bytes + @all_members.size * member_bytes
}

pub fn TeamList.new() -> TeamList { TeamList {} }

pub fn TeamList.count(self) -> Size { @entries.size }

pub fn TeamList.project(self, id: Int) -> ProjectId {
  claim result == @listed(id).project

  @entries[id].project
}

// The members are in the order of the class file.
pub fn TeamList.members(self, id: Int) -> [PupilId] {
  claim result == @listed(id).members

  entry = @entries[id]
  @all_members[entry.first_member..entry.first_member + entry.size]
}

pub fn TeamList.team(self, id: Int) -> Team {
  claim result == @listed(id)

  Team { project: @project(id), members: @members(id) }
}

// Adds each allowed team that the leader can form with some of the others. They must all have
// signed up for the project.
pub fn TeamList.add_led_by(
  edit self,
  class: Class,
  project: ProjectId,
  leader: PupilId,
  others: [PupilId],
  edit budget: Budget,
) {
  claim budget.used - old budget.used == @bytes() - (old self).bytes()

  size = class.projects[project].team_size
  var members: List<PupilId> = [leader]
  if size.least == 1 { @add(project, members, edit budget) }
  if size.most == 1 or 1 + others.size < size.least { return }

  // This is a depth-first search. `joined` has the position of each member but the leader.
  var candidates = Candidates.new(class, leader, others), joined = List<Int>(), next = 0
  loop {
    while next < candidates.pupils.size and not candidates.can_join(next) { next += 1 }
    wanted = max(size.least - members.size, 1)
    if members.size < size.most and candidates.could_supply(next, wanted) {
      candidates.join(next)
      joined.push(next)
      members.push(candidates.pupils[next])
      if members.size >= size.least { @add(project, members, edit budget) }
    } else {
      next = joined.pop() else return
      candidates.leave(next)
      members.pop()
    }

    next += 1
  }
}

fn TeamList.add(edit self, project: ProjectId, members: [PupilId], edit budget: Budget) {
  claim budget.used - old budget.used == @bytes() - (old self).bytes()
  claim if fails { identical(self, old self) }

  budget.spend(entry_bytes + members.size * member_bytes)
  first_member = @all_members.size
  @entries.push(Entry { first_member, size: u32(members.size), project })
  @all_members.extend(members)
  @all_members[first_member..].sort()
}
