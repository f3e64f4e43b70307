import ./helpers { ample_budget, one_project, plan_for }

// Returns the sizes of team that the first stage may choose.
fn first_sizes(pupil_count: Size, limits: Str) -> List<Size> {
  var budget = ample_budget()
  plan = plan_for(one_project(pupil_count, limits))
  all = Headcounts.new(plan.stages, pupil_count, edit budget)
  first = plan.stages[0]
  first.sizes.filter(size => size > 0 and all.after(0).can_follow(first, 0, pupil_count, size))
}

test first_sizes {
  8, "size 4"             => [4]
  9, "size 4"             => []
  9, "size 3-4"           => [3]
  7, "size 1-4"           => [1, 2, 3, 4]
  7, "size 1-4 teams 0-2" => [3, 4]
  7, "size 1-4 teams 6-9" => [1, 2]
}

test "every row is paid for" {
  var budget = ample_budget()
  all = Headcounts.new(plan_for(one_project(9, "size 1-4 teams 3-6")).stages, 9, edit budget)
  expect budget.used == all.can_place.size
}
