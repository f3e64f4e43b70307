import ./budget { MemoryLimit, TooComplex }
import ./class_file
import ./helpers { one_project, plan_for }

// Returns the teams that Di leads, in a class of four where Ann and Bo are kept apart.
fn led_by_di(size: Str, limit: MemoryLimit = 1000) -> List<List<PupilId>> {
  pupils = ["Ann", "Bo", "Cy", "Di"].map(name => "pupil {name} wants Art\n").join("")
  class = class_file.parse("project Art size {size}\n{pupils}apart Ann Bo")
  var teams = TeamList.new(), budget = Budget.new(limit)
  teams.add_led_by(class, 0, 3, [0, 1, 2], edit budget)
  List.filled_by(teams.count(), id => teams.team(id).members)
}

test "a leader's teams have each allowed size, and no pair that's kept apart" {
  expect led_by_di("1") == [[3]]
  expect led_by_di("3") == [[0, 2, 3], [1, 2, 3]]
  expect led_by_di("2-9") == [[0, 3], [0, 2, 3], [1, 3], [1, 2, 3], [2, 3]]
  expect led_by_di("4").is_empty()
}

test "teams that don't fit in memory are refused" {
  expect led_by_di("3", limit: 56).size == 2
  expect led_by_di("3", limit: 55) fails TooComplex {}
}

test "a team that the pairs rule out isn't tried in a billion ways" {
  var file = one_project(60, "size 31")
  for id in 0..30 { file.add("apart s{id} s{id + 30}\n") }
  expect plan_for(file).teams.count() == 0
}

// Each four in a row can give a team two pupils. The middle two of each row are listed last.
test "nor is one that rows of pairs rule out" {
  var file = one_project(80, "size 41")
  for id in 0..40 { file.add("apart s{id} s{id + 40}\n") }
  for id in 40..80 by 2 { file.add("apart s{id} s{id + 1}\n") }
  expect plan_for(file).teams.count() == 0
}
