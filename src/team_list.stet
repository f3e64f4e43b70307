// Lists the allowed teams. There can be millions, so their members are packed into one list.
import ./budget { Budget }
import ./class { Class, ProjectId, PupilId }
import ./rules { Team }

// A position in a TeamList.
pub type TeamId = u32

type Entry { first_member: Size, size: u32, project: ProjectId }

const entry_bytes = 16
const member_bytes = 4

pub type TeamList { entries: List<Entry> = [], all_members: List<PupilId> = [] }

pub fn TeamList.new() -> TeamList { TeamList {} }

pub fn TeamList.count(self) -> Size { @entries.size }

pub fn TeamList.project(self, id: Int) -> ProjectId { @entries[id].project }

// The members are in the order of the class file.
pub fn TeamList.members(self, id: Int) -> [PupilId] {
  entry = @entries[id]
  @all_members[entry.first_member..entry.first_member + entry.size]
}

pub fn TeamList.team(self, id: Int) -> Team {
  Team { project: @project(id), members: @members(id) }
}

// Adds each allowed team that the leader can form with some of the others. They must all have
// signed up for the project.
pub fn TeamList.add_led_by(
  edit self,
  class: Class,
  project: ProjectId,
  leader: PupilId,
  others: [PupilId],
  edit budget: Budget,
) {
  size = class.projects[project].team_size
  var members: List<PupilId> = [leader]
  if size.least == 1 { @add(project, members, edit budget) }

  // This is a depth-first search. For each member but the leader, resume_at has the position in
  // others to go on from once that member has been dropped.
  var resume_at = List<Int>(), next = 0
  loop {
    untried = others.size - next
    if untried == 0 or members.size == size.most or members.size + untried < size.least {
      next = resume_at.pop() else return
      members.pop()
      continue
    }

    candidate = others[next]
    next += 1
    if class.pupils[candidate].apart_from.any(other => members.has(other)) { continue }
    members.push(candidate)
    resume_at.push(next)
    if members.size >= size.least { @add(project, members, edit budget) }
  }
}

fn TeamList.add(edit self, project: ProjectId, members: [PupilId], edit budget: Budget) {
  budget.spend(entry_bytes + members.size * member_bytes)
  first_member = @all_members.size
  @entries.push(Entry { first_member, size: u32(members.size), project })
  @all_members.extend(members)
  @all_members[first_member..].sort()
}
