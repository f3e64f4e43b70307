import ./helpers { ample_budget, as_model, one_project, plan_for }
import ./model { ModelDivision, random_class }

fn paths(plan: Plan, layers: Layers, position: Int, state: Int) -> List<ModelDivision> {
  if position == layers.count() { return [[]] }
  layers.at(position).edges_from(state).flat_map(edge => {
    endings = paths(plan, layers, position + 1, edge.target)
    id = plan.stages[position].first_team + edge.choice
    if id == plan.stages[position].end_team { return endings }
    team = as_model(plan.teams.team(id))
    endings.map(ending => (ending + [team]).sorted())
  })
}

test "the paths through the layers are the model's divisions" {
  class = random_class(each(0..500))
  plan = plan_for(class.file())
  var budget = ample_budget()
  match explore(plan, class.wishes.size, edit budget) {
    some(layers) => expect paths(plan, layers, 0, 0).sorted() == class.divisions()
    none => expect class.divisions().is_empty()
  }
}

test "choices that place the same pupils lead to one state" {
  var budget = ample_budget()
  layers = explore(plan_for(one_project(6, "size 2")), 6, edit budget) else panic("it has 15")

  // For example, once the first three are placed, so are one or all of the other three: 4 states.
  expect List.filled_by(layers.count(), i => layers.at(i).state_count()) == [1, 5, 7, 4, 2]
}

test "the search pays for its layers, and gets back what it paid for its scratch tables" {
  class = random_class(each(0..100))
  (plan, pupil_count) = (plan_for(class.file()), class.wishes.size)
  var budget = ample_budget(), setup = ample_budget()
  layers = explore(plan, pupil_count, edit budget) else return
  _ = Frontier.of(plan, pupil_count, edit setup)
  _ = Headcounts.new(plan.stages, pupil_count, edit setup)

  // The word is the state that the search ends in.
  expect budget.used == setup.used + layers.paid_bytes() + word_bytes
}
