import ./helpers { as_model, one_project, plan_for }
import ./model { ModelTeam, random_class }

fn Plan.teams_in(self, stage: Stage) -> List<ModelTeam> {
  List.filled_by(
    stage.end_team - stage.first_team,
    i => as_model(@teams.team(stage.first_team + i)),
  )
}

test "the stages have each allowed team once, and no division has two from one stage" {
  class = random_class(each(0..200))
  plan = plan_for(class.file())
  stages = plan.stages.map(stage => plan.teams_in(stage))
  expect stages.flat_map(teams => teams).sorted() == class.teams()
  expect class.divisions().all(division => {
    stages.all(teams => division.count(team => teams.has(team)) <= 1)
  })
}

test "a quota that can't be broken needs no tally" {
  loose = plan_for(one_project(4, "size 1 teams 0-4"))
  tight = plan_for(one_project(4, "size 1 teams 0-3"))
  expect loose.stages.map(stage => stage.tally_cap) == [0, 0, 0, 0]
  expect tight.stages.map(stage => stage.tally_cap) == [1, 2, 3, 0]
}

test "an absurd quota doesn't need an absurd tally" {
  plan = plan_for(one_project(3, "size 1 teams {Size.max_items()}"))
  expect plan.stages.map(stage => stage.tally_cap) == [1, 2, 0]
}
