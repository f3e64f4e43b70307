// Works out how many pupils the remaining stages could place, going only by team sizes and quotas.
// The search uses that to drop hopeless choices early, as when 25 pupils are to work in fours.
import ./budget { Budget }
import ./plan { Stage }

// A row's header, and what the allocator rounds it up by.
const row_bytes = 48

// What the stages from some point on can do: can_place[tally][number of pupils].
pub type Headcounts { can_place: List<List<Bool>> }

// Returns the Headcounts of what follows each stage.
pub fn after_each(stages: [Stage], pupil_count: Size, edit budget: Budget) -> List<Headcounts> {
  var all = List<Headcounts>()
  var later = Headcounts { can_place: [List.filled_by(pupil_count + 1, unplaced => unplaced == 0)] }
  for position, stage in reverse stages {
    tally_count = if position == 0 { 1 } else { stages[position - 1].tally_cap + 1 }
    budget.spend(tally_count * (row_bytes + pupil_count + 1))
    can_place = List.filled_by(tally_count, tally => {
      List.filled_by(pupil_count + 1, unplaced => {
        stage.sizes.any(size => later.can_follow(stage, tally, unplaced, size))
      })
    })

    all.push(replace(edit later, Headcounts { can_place }))
  }

  all.reverse()
  all
}

// Returns whether the numbers can still add up, if the preceding stage places `size` of the
// unplaced pupils.
pub fn Headcounts.can_follow(self, stage: Stage, tally: Size, unplaced: Size, size: Size) -> Bool {
  size <= unplaced
    and stage.tally_after(tally, size) is some(next)
    and @can_place[next][unplaced - size]
}
