import ./helpers { ample_budget, as_model, one_project, plan_for }
import ./model { ModelDivision, ModelTeam, random_class }

// Uses up the layers, and returns the paths from the first state to the end.
fn paths(plan: Plan, edit layers: Layers, edit budget: Budget) -> List<ModelDivision> {
  var later: List<List<ModelDivision>> = [[[]]]
  for position, stage in reverse plan.stages {
    var endings = List.filled(layers.state_counts[position], List<ModelDivision>())
    for state in reverse 0..endings.size {
      for _ in 0..layers.pop_state() {
        edge = layers.pop_edge(edit budget)
        id = stage.first_team + edge.choice
        var chosen = List<ModelTeam>()
        if id != stage.end_team { chosen.push(as_model(plan.teams.team(id))) }
        endings[state].append(later[edge.target].map(ending => (ending + chosen).sorted()))
      }
    }

    later = endings
  }

  later[0]
}

test "the paths through the layers are the model's divisions" {
  class = random_class(each(0..500))
  plan = plan_for(class.file())
  var budget = ample_budget()
  var found = explore(plan, class.wishes.size, edit budget)
  match edit found {
    some(layers) => expect paths(plan, edit layers, edit budget).sorted() == class.divisions()
    none => expect class.divisions().is_empty()
  }
}

test "choices that place the same pupils lead to one state" {
  var budget = ample_budget()
  layers = explore(plan_for(one_project(6, "size 2")), 6, edit budget) else panic("it has 15")

  // For example, once the first three are placed, so are one or all of the other three: 4 states.
  expect layers.state_counts == [1, 5, 7, 4, 2]
}

test "the search pays for its layers, and gets back what it paid for its scratch tables" {
  class = random_class(each(0..100))
  (plan, pupil_count) = (plan_for(class.file()), class.wishes.size)
  var budget = ample_budget(), setup = ample_budget()
  var layers = explore(plan, pupil_count, edit budget) else return
  _ = Frontier.of(plan, pupil_count, edit setup)
  _ = Headcounts.new(plan.stages, pupil_count, edit setup)

  // The word is the state that the search ends in.
  layer_bytes = layers.edge_counts.sum(edge_count => 4 + Int(edge_count) * 8)
  expect budget.used == setup.used + layer_bytes + word_bytes

  _ = paths(plan, edit layers, edit budget)
  layers.free(edit budget)
  expect budget.used == setup.used + word_bytes
}
