// The order in which projects and pupils are decided. Any order gives the same divisions, but each
// pupil who has some projects decided and some to come can double the number of states. So this
// order tries to keep few pupils waiting in between.
import ./class { Class, ProjectId, PupilId }

pub type Order {
  pub readonly projects: List<ProjectId>,
  // Each project's pupils. Those whose last project comes sooner are first, so that they lead
  // teams.
  pub readonly signed_up: List<List<PupilId>>,
  // For each pupil, the position in `projects` of the last one that they signed up for.
  last_positions: List<Int>,
}

pub fn Order.new(class: Class) -> Order {
  var signed_up = List.filled(class.projects.size, List<PupilId>())
  for id, pupil in class.pupils {
    for project in pupil.projects { signed_up[project].push(u32(id)) }
  }

  projects = order_projects(class, signed_up)
  var last_positions = List.filled(class.pupils.size, 0)
  for position, project in projects {
    for pupil in signed_up[project] { last_positions[pupil] = position }
  }

  for edit pupils in signed_up { pupils.sort_by(pupil => last_positions[pupil]) }
  Order { projects, signed_up, last_positions }
}

// Repeatedly takes the open project that leaves the fewest pupils waiting.
fn order_projects(class: Class, signed_up: [List<PupilId>]) -> List<ProjectId> {
  var ordered = List<ProjectId>(), decided_counts = List.filled(class.pupils.size, 0)
  var undecided = List.filled_by(class.projects.size, id => u32(id))
  undecided.retain(project => not class.projects[project].is_closed())
  loop {
    best = undecided.find_min_by(project => signed_up[project].sum(pupil => {
      starts_waiting = decided_counts[pupil] == 0
      stops_waiting = decided_counts[pupil] + 1 == class.pupils[pupil].projects.size
      Int(starts_waiting) - Int(stops_waiting)
    }))

    position = best else return ordered
    next = undecided.remove(position)
    for pupil in signed_up[next] { decided_counts[pupil] += 1 }
    ordered.push(next)
  }
}

// Returns the pupils whose last project this is.
pub fn Order.finished_by(self, project: ProjectId) -> List<PupilId> {
  @signed_up[project].filter(pupil => @projects[@last_positions[pupil]] == project)
}

// Returns the project's pupils who come after this one.
pub fn Order.after(self, pupil: PupilId, project: ProjectId) -> [PupilId] {
  position = @signed_up[project].find(pupil) else panic("the pupil has signed up for the project")
  @signed_up[project][position + 1..]
}
