// The pupils who might join a leader's team, and whether enough of them still can as it fills up.
import ./class { Class, PupilId }

// Each candidate is known by their position in `pupils`.
pub type Candidates {
  pub readonly pupils: List<PupilId>,
  // For each candidate, the others that they must be kept apart from.
  rivals: List<List<Int>>,
  // The candidates who have any rivals. Those with fewer are first, which makes for fewer feuds.
  contested: List<Int>,
  // For each candidate, how many of their rivals have joined the team.
  clashes: List<Int>,
  // Scratch space for `could_supply`. A candidate is settled once they're out, or in a feud.
  is_settled: List<Bool>,
  feud: List<Int> = [],
}

pub fn Candidates.new(class: Class, leader: PupilId, others: [PupilId]) -> Candidates {
  pupils = others.filter(other => not class.pupils[leader].apart_from.has(other))
  var positions = Map<PupilId, Int>()
  for position, pupil in pupils {
    if not class.pupils[pupil].apart_from.is_empty() { positions[pupil] = position }
  }

  rivals = pupils.map(pupil => {
    class.pupils[pupil].apart_from.filter_map(other => positions.get(other))
  })

  contested = positions.values().filter(position => not rivals[position].is_empty())
  Candidates {
    contested: contested.sorted_by(position => rivals[position].size),
    clashes: List.filled(pupils.size, 0),
    is_settled: List.filled(pupils.size, false),
    pupils,
    rivals,
  }
}

pub fn Candidates.can_join(self, position: Int) -> Bool { @clashes[position] == 0 }

pub fn Candidates.join(edit self, position: Int) {
  for rival in @rivals[position] { @clashes[rival] += 1 }
}

pub fn Candidates.leave(edit self, position: Int) {
  for rival in @rivals[position] { @clashes[rival] -= 1 }
}

// Returns false only if the candidates from position `first` on can't add this many to the team.
//
// It splits those who can still join into feuds, which are groups in which every pair must be kept
// apart. Most are just one pupil. A team can take at most one from each.
pub fn Candidates.could_supply(edit self, first: Int, wanted: Int) -> Bool {
  var most = @pupils.size - first
  if most < wanted { return false }

  // Here the feuds can't matter, or would cost as much as trying each candidate.
  if wanted <= 1 or most - @contested.size >= wanted { return true }

  for position in @contested {
    @is_settled[position] = position < first or not @can_join(position)
    if position >= first and not @can_join(position) { most -= 1 }
  }

  for founder in @contested {
    if most < wanted { return false }
    if replace(edit @is_settled[founder], true) { continue }
    @feud.clear()
    for rival in @rivals[founder] {
      if not @is_settled[rival] and @feud.all(other => @rivals[rival].has(other)) {
        @is_settled[rival] = true
        @feud.push(rival)
      }
    }

    most -= @feud.size
  }

  most >= wanted
}
