import ./class_file
import ./helpers { ample_budget, as_model, one_project, plan_for }
import ./model { ModelClass, ModelProject, ModelTeam, random_class }

fn Plan.teams_in(self, stage: Stage) -> List<ModelTeam> {
  List.filled_by(
    stage.end_team - stage.first_team,
    i => as_model(@teams.team(stage.first_team + i)),
  )
}

test "the stages have each allowed team once, and no division has two from one stage" {
  class = random_class(each(0..200))
  plan = plan_for(class.file())
  stages = plan.stages.map(stage => plan.teams_in(stage))
  expect stages.flat_map(teams => teams).sorted() == class.teams()
  expect class.divisions().all(division => {
    stages.all(teams => division.count(team => teams.has(team)) <= 1)
  })
}

test "no team is missed, whichever pairs of five pupils are kept apart" {
  chosen = each(0..1 << 10)
  project = ModelProject { least_size: 3, most_size: 4, team_count: none }
  var class = ModelClass { projects: [project], wishes: List.filled(5, [0]), apart: [] }
  for pupil in 0..5 {
    for other in 0..pupil {
      pair = pupil * (pupil - 1) / 2 + other
      if (chosen >> pair) & 1 == 1 { class.apart.push((pupil, other)) }
    }
  }

  plan = plan_for(class.file())
  expect plan.stages.flat_map(stage => plan.teams_in(stage)).sorted() == class.teams()
}

test "a quota that can't be broken needs no tally" {
  loose = plan_for(one_project(4, "size 1 teams 0-4"))
  tight = plan_for(one_project(4, "size 1 teams 0-3"))
  expect loose.stages.map(stage => stage.tally_cap) == [0, 0, 0, 0]
  expect tight.stages.map(stage => stage.tally_cap) == [1, 2, 3, 0]
}

test "an absurd quota doesn't need an absurd tally" {
  plan = plan_for(one_project(3, "size 1 teams {Size.max_items()}"))
  expect plan.stages.map(stage => stage.tally_cap) == [1, 2, 0]
}

test "a plan pays for its teams and its stages" {
  var budget = ample_budget()
  plan = Plan.new(class_file.parse(one_project(4, "size 2 teams 2")), edit budget)
  expect plan.teams.count() == 6 and plan.stages.size == 3
  expect budget.used == 6 * (16 + 2 * 4) + 3 * stage_bytes
}
