// Goes through the stages from first to last, and finds every state that some choices lead to.
// Choices that lead to the same state have the same endings, so those are only searched once.
import ./budget { Budget }
import ./choices { Choices }
import ./edge_stack { Edge, EdgeStack }
import ./frontier { Frontier, set_bit }
import ./headcounts { Headcounts, StageHeadcounts }
import ./key_table { KeyTable }
import ./plan { Plan }

const word_bytes = 8
const edge_count_bytes = 4

// New states are looked up this many words at a time, so that their cache misses overlap.
const batch_words = 1024

// Each stage has a layer: the states before it, and the edges that leave them. The first layer has
// one state, and so does the end of the search. The paths from one to the other are the divisions.
// Other paths stop short, at a state with no edges.
//
// The layers are laid end to end, and are used up from the last state of the last one.
pub type Layers {
  pub readonly state_counts: List<Size> = [],
  // How many edges each state has.
  edge_counts: List<u32> = [],
  edges: EdgeStack = EdgeStack.new(),
}

// Removes the last state, and returns how many edges it has. Those have to be popped next.
pub inline fn Layers.pop_state(edit self) -> Size {
  @edge_counts.pop() else panic("no state is left")
}

// A state's edges come off in falling order of choice.
pub inline fn Layers.pop_edge(edit self, edit budget: Budget) -> Edge { @edges.pop(edit budget) }

// The edges must all have been popped, which refunds them.
pub fn Layers.free(take self, edit budget: Budget) {
  budget.refund(@state_counts.sum() * edge_count_bytes)
}

// Returns none if the class has no division.
pub fn explore(plan: Plan, pupil_count: Size, edit budget: Budget) -> Layers? {
  frontier = try Frontier.of(plan, pupil_count, edit budget)
  headcounts = Headcounts.new(plan.stages, pupil_count, edit budget)
  budget.spend(frontier.width * word_bytes)
  var search = Search {
    states: List.filled(frontier.width, u64(0)),
    unfinished: pupil_count,
    frontier,
  }

  var layers = Layers {}
  for position in 0..plan.stages.size {
    search.advance(plan, position, headcounts.after(position), edit layers, edit budget)
    if search.states.is_empty() { return none }
  }

  layers
}

type Search {
  frontier: Frontier,
  // The states before the next stage, end to end.
  states: List<u64>,
  // How many pupils still have their last chance to come.
  unfinished: Size,
}

// Adds the layer for the stage at this position.
fn Search.advance(
  edit self,
  plan: Plan,
  position: Int,
  later: StageHeadcounts,
  edit layers: Layers,
  edit budget: Budget,
) {
  stage = plan.stages[position]
  seats = @frontier.seats_in(position)
  width = @frontier.width
  var choices = Choices.new(plan.teams, stage, seats, width, edit budget)

  // The bits that the next state doesn't inherit.
  var dropped = List.filled(width, u64(0))
  dropped[0] = @frontier.tally_mask
  for seat in seats {
    if seat.is_last_chance { set_bit(edit dropped, seat.bit) }
  }

  var next_states = KeyTable.new(width, edit budget)
  var found = List<u32>(), batch = Batch {}
  for state in @states.chunks(width) {
    tally = state[0] & @frontier.tally_mask
    unplaced = @unfinished - (state.sum(word => word.count_ones()) - tally.count_ones())
    choices.find(state, edit found, size => later.can_follow(stage, Int(tally), unplaced, size))

    budget.spend(edge_count_bytes)
    layers.edge_counts.push(u32(found.size))
    for choice in found {
      for i, word in state {
        batch.states.push((word | choices.members[choice * width + i]) & ~dropped[i])
      }

      takes_team = stage.first_team + choice < stage.end_team
      batch.states[batch.states.size - width] |= min(tally + u64(takes_team), u64(stage.tally_cap))
      batch.edges.push(Edge { choice, target: 0 })
      if batch.states.size >= batch_words {
        layers.add_edges(edit batch, edit next_states, edit budget)
      }
    }
  }

  layers.add_edges(edit batch, edit next_states, edit budget)
  layers.state_counts.push(@states.size / width)
  choices.free(edit budget)
  budget.refund(@states.take().size * word_bytes)
  @states = next_states.into_keys(edit budget)
  @unfinished -= seats.count(seat => seat.is_last_chance)
}

// Edges that don't have their targets yet, and the state that each one leads to.
type Batch { edges: List<Edge> = [], states: List<u64> = [] }

// Looks up the batch's states, and moves its edges to the newest layer.
fn Layers.add_edges(edit self, edit batch: Batch, edit states: KeyTable, edit budget: Budget) {
  states.add_all(batch.states, edit budget, (position, id) => { batch.edges[position].target = id })
  @edges.extend(batch.edges, edit budget)
  batch.edges.clear()
  batch.states.clear()
}
