// Goes through the stages from first to last, and finds every state that some choices lead to.
// Choices that lead to the same state have the same endings, so those are only searched once.
import ./budget { Budget }
import ./choices { Choices }
import ./frontier { Frontier, set_bit }
import ./headcounts { Headcounts, StageHeadcounts }
import ./key_table { KeyTable }
import ./plan { Plan }

const word_bytes = 8
const edge_bytes = 8
const offset_bytes = 4

// New states are looked up this many words at a time, so that their cache misses overlap.
const batch_words = 1024

// Making this choice leads to the state with this id in the next layer. A choice takes one of the
// stage's teams, counting from 0, and the one after those takes no team.
pub data Edge { choice: u32, target: u32 }

// The states before one stage, and the edges that leave them. The first layer has one state, and so
// does the end of the search. The paths from one to the other are the divisions. Other paths stop
// short, at a state with no edges.
pub type Layer { all_edges: [Edge], edge_starts: [u32] }

pub fn Layer.state_count(self) -> Size { @edge_starts.size - 1 }

// They're in rising order of choice.
pub fn Layer.edges_from(self, state: Int) -> [Edge] {
  @all_edges[@edge_starts[state]..@edge_starts[state + 1]]
}

// A layer for each stage, laid end to end. Each list of starts also has where the last one ends.
pub type Layers {
  edges: List<Edge> = [],
  edge_starts: List<u32> = [0],
  state_starts: List<Size> = [0],
}

pub fn Layers.count(self) -> Size { @state_starts.size - 1 }

pub fn Layers.at(self, position: Int) -> Layer {
  edge_starts = @edge_starts[@state_starts[position]..@state_starts[position + 1] + 1]
  Layer { all_edges: @edges, edge_starts }
}

// Returns how much the search paid for these.
pub fn Layers.paid_bytes(self) -> Size {
  @edges.size * edge_bytes + (@edge_starts.size - 1) * offset_bytes
}

// Returns none if the class has no division.
pub fn explore(plan: Plan, pupil_count: Size, edit budget: Budget) -> Layers? {
  frontier = try Frontier.of(plan, pupil_count, edit budget)
  headcounts = Headcounts.new(plan.stages, pupil_count, edit budget)
  budget.spend(frontier.width * word_bytes)
  var search = Search {
    states: List.filled(frontier.width, u64(0)),
    unfinished: pupil_count,
    frontier,
  }

  var layers = Layers {}
  for position in 0..plan.stages.size {
    search.advance(plan, position, headcounts.after(position), edit layers, edit budget)
    if search.states.is_empty() { return none }
  }

  layers
}

type Search {
  frontier: Frontier,
  // The states before the next stage, end to end.
  states: List<u64>,
  // How many pupils still have their last chance to come.
  unfinished: Size,
}

// Adds the layer for the stage at this position.
fn Search.advance(
  edit self,
  plan: Plan,
  position: Int,
  later: StageHeadcounts,
  edit layers: Layers,
  edit budget: Budget,
) {
  stage = plan.stages[position]
  seats = @frontier.seats_in(position)
  width = @frontier.width
  var choices = Choices.new(plan.teams, stage, seats, width, edit budget)

  // The bits that the next state doesn't inherit.
  var dropped = List.filled(width, u64(0))
  dropped[0] = @frontier.tally_mask
  for seat in seats {
    if seat.is_last_chance { set_bit(edit dropped, seat.bit) }
  }

  var next_states = KeyTable.new(width, edit budget)
  var found = List<u32>(), batch = List<u64>()
  for state in @states.chunks(width) {
    tally = state[0] & @frontier.tally_mask
    unplaced = @unfinished - (state.sum(word => word.count_ones()) - tally.count_ones())
    choices.find(state, edit found, size => later.can_follow(stage, Int(tally), unplaced, size))

    budget.spend(offset_bytes + found.size * edge_bytes)
    for choice in found {
      for i, word in state {
        batch.push((word | choices.members[choice * width + i]) & ~dropped[i])
      }

      takes_team = stage.first_team + choice < stage.end_team
      batch[batch.size - width] |= min(tally + u64(takes_team), u64(stage.tally_cap))
      layers.edges.push(Edge { choice, target: 0 })
      if batch.size >= batch_words {
        layers.set_targets(edit batch, edit next_states, edit budget)
      }
    }

    layers.edge_starts.push(u32(layers.edges.size))
  }

  layers.set_targets(edit batch, edit next_states, edit budget)
  layers.state_starts.push(layers.edge_starts.size - 1)
  choices.free(edit budget)
  budget.refund(@states.take().size * word_bytes)
  @states = next_states.into_keys(edit budget)
  @unfinished -= seats.count(seat => seat.is_last_chance)
}

// Empties the batch, which has the state that each of the newest edges leads to.
fn Layers.set_targets(
  edit self,
  edit batch: List<u64>,
  edit states: KeyTable,
  edit budget: Budget,
) {
  edit newest = @edges[@edges.size - batch.size / states.width..]
  states.add_all(batch, edit budget, (position, id) => { newest[position].target = id })
  batch.clear()
}
