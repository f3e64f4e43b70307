// Works out how many pupils the remaining stages could place, going only by team sizes and quotas.
// The search uses that to drop hopeless choices early, as when 25 pupils are to work in fours.
import ./budget { Budget }
import ./plan { Stage }

// Each stage has a row for each tally that it can end with. A row says, for each number of pupils,
// whether the later stages can place just that many.
pub type Headcounts { row_size: Size, stage_starts: List<Size>, can_place: List<Bool> }

// One stage's rows.
pub type StageHeadcounts { row_size: Size, can_place: [Bool] }

pub fn Headcounts.new(stages: [Stage], pupil_count: Size, edit budget: Budget) -> Headcounts {
  require stages.size >= 1

  row_size = pupil_count + 1
  var stage_starts: List<Size> = [0]
  for position, stage in stages {
    stage_size = (stage.tally_cap + 1) * row_size
    budget.spend(stage_size)
    stage_starts.push(stage_starts[position] + stage_size)
  }

  var all = Headcounts {
    row_size,
    stage_starts,
    can_place: List.filled(stage_starts[stages.size], false),
  }

  all.can_place[stage_starts[stages.size - 1]] = true  // The last stage has to leave nobody.
  for position in reverse 1..stages.size {
    stage = stages[position]
    for tally in 0..=stages[position - 1].tally_cap {
      later = all.after(position)
      row = List.filled_by(row_size, unplaced => {
        stage.sizes.any(size => later.can_follow(stage, tally, unplaced, size))
      })

      all.can_place[stage_starts[position - 1] + tally * row_size..][..row_size].copy_from(row)
    }
  }

  all
}

// Returns the headcounts of what follows the stage at this position.
pub fn Headcounts.after(self, position: Int) -> StageHeadcounts {
  can_place = @can_place[@stage_starts[position]..@stage_starts[position + 1]]
  StageHeadcounts { row_size: @row_size, can_place }
}

// Returns whether the numbers can still add up, if the stage places `size` of the unplaced pupils.
pub fn StageHeadcounts.can_follow(
  self,
  stage: Stage,
  tally: Size,
  unplaced: Size,
  size: Size,
) -> Bool {
  require unplaced < @row_size

  size <= unplaced
    and stage.tally_after(tally, size) is some(next)
    and @can_place[next * @row_size + unplaced - size]
}
