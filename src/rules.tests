import ./class_file

const robots: ProjectId = 0
const garden: ProjectId = 1

fn sample() -> Class {
  class_file.parse("""
    project Robots size 1-2 teams 1-2
    project Garden size 2
    pupil Ann wants Robots Garden
    pupil Bo wants Robots Garden
    pupil Cy wants Robots Garden
    pupil Di wants Robots
    apart Ann Bo
    """)
}

fn team(project: ProjectId, members: [PupilId]) -> Team { Team { project, members } }

test "a team is refused for its size, a sign-up or a pair" {
  expect team_fault(sample(), team(garden, [0, 2])) is none
  expect team_fault(sample(), team(garden, [0])) == :wrong_size
  expect team_fault(sample(), team(robots, [1, 2, 3])) == :wrong_size
  expect team_fault(sample(), team(garden, [2, 3])) == :not_signed_up(3)
  expect team_fault(sample(), team(garden, [1, 0])) == :kept_apart(1, 0)
}

test "a division places everyone once, in as many allowed teams as each project may have" {
  class = sample()
  expect is_division(class, [team(garden, [0, 2]), team(robots, [1, 3])])
  expect not is_division(class, [])
  expect not is_division(class, [team(garden, [0, 2]), team(robots, [1])])
  expect not is_division(class, [team(garden, [0, 2]), team(robots, [1, 3]), team(robots, [2])])
  expect not is_division(class, [team(garden, [0, 1]), team(robots, [2, 3])])
  expect not is_division(class, [team(robots, [0, 2]), team(robots, [1]), team(robots, [3])])
}
