// A slow and obvious model of the spec, for classes of up to seven pupils. It tries every way to
// seat them, and calls none of the program's code.
import random

pub data ModelProject { least_size: Int, most_size: Int, team_count: (Int, Int)? }

pub data ModelClass {
  projects: List<ModelProject>,
  wishes: List<List<Int>>,
  apart: List<(Int, Int)>,
}

// A project and its members, in rising order.
pub type ModelTeam = (Int, List<Int>)

// Its teams are sorted.
pub type ModelDivision = List<ModelTeam>

// Only a class of the default size is small enough to list its divisions.
pub fn random_class(seed: Int, most_pupils: Int = 7) -> ModelClass {
  var rng = random.new(seed), class = ModelClass { projects: [], wishes: [], apart: [] }
  for _ in 0..1 + rng.below(4) {
    least_size = [1, 1, 1, 2, 2, 3][rng.below(6)]
    least_teams = [0, 0, 0, 1, 1, 2][rng.below(6)]
    most_teams = least_teams + [0, 1, 1, 2, 3, 9][rng.below(6)]
    class.projects.push(ModelProject {
      least_size,
      most_size: least_size + rng.below(3),
      team_count: if rng.chance(0.6) { (least_teams, most_teams) } else { none },
    })
  }

  all_projects = List.filled_by(class.projects.size, id => id)
  for pupil in 0..1 + max(rng.below(most_pupils), rng.below(most_pupils)) {
    wish_count = min([1, 2, 2, 3, 3][rng.below(5)], all_projects.size)
    class.wishes.push(rng.sample(all_projects, wish_count))
    for other in 0..pupil {
      if rng.chance(0.1) { class.apart.push((pupil, other)) }
    }
  }

  class
}

// Three or four pupils rank up to 14 projects much alike. Most of those have one seat or can't get
// a team, so the wishes that they get are far apart.
pub fn crowded_class(seed: Int) -> ModelClass {
  var rng = random.new(seed), class = ModelClass { projects: [], wishes: [], apart: [] }
  for _ in 0..6 + rng.below(9) {
    size = [1, 1, 2, 5, 5][rng.below(5)]
    most_teams = [0, 1, 1, 1, 1, 2][rng.below(6)]
    class.projects.push(ModelProject {
      least_size: size,
      most_size: size,
      team_count: (0, most_teams),
    })
  }

  for _ in 0..3 + rng.below(2) {
    var wanted = List.filled_by(class.projects.size, id => id)
    for _ in 0..rng.below(3) { wanted.swap(rng.below(wanted.size), rng.below(wanted.size)) }
    class.wishes.push(wanted.first_items(max(wanted.size - rng.below(6), 1)))
  }

  class
}

// One class in four is crowded.
pub fn random_or_crowded_class(seed: Int) -> ModelClass {
  if seed % 4 == 0 { crowded_class(seed) } else { random_class(seed) }
}

// Projects are called P0, P1 and so on, and pupils s0, s1 and so on.
pub fn ModelClass.file(self) -> Text {
  var text = ""
  for id, project in @projects {
    text.add("project P{id} size {project.least_size}-{project.most_size}")
    if project.team_count is some((least, most)) { text.add(" teams {least}-{most}") }
    text.add("\n")
  }

  for id, wanted in @wishes {
    text.add("pupil s{id} wants {wanted.map(project => "P{project}").join(" ")}\n")
  }

  for (first, second) in @apart { text.add("apart s{first} s{second}\n") }
  text
}

// Strikes all but each pupil's first few wishes, not counting those for closed projects.
pub fn ModelClass.with_first_wishes(self, count: Size) -> ModelClass {
  wishes = @wishes.map(wanted => {
    wanted.filter(project => @wish_number(wanted, project) <= count or @is_closed(project))
  })

  ModelClass { ..self, wishes }
}

fn ModelClass.wish_number(self, wanted: [Int], project: Int) -> Int {
  position = wanted.find(project) else panic("the pupil wants the project")
  1 + wanted[..position].count(earlier => not @is_closed(earlier))
}

fn ModelClass.is_closed(self, project: Int) -> Bool { @projects[project].team_count == (0, 0) }

// Returns every allowed team, sorted.
pub fn ModelClass.teams(self) -> List<ModelTeam> {
  var teams = List<ModelTeam>()
  pupils = List.filled_by(@wishes.size, id => id)
  for project in 0..@projects.size {
    for subset in 0..1 << pupils.size {
      teams.push((project, pupils.filter(pupil => (subset >> pupil) & 1 == 1)))
    }
  }

  teams.filter(team => @allows(team)).sorted()
}

// Returns every allowed division, sorted.
pub fn ModelClass.divisions(self) -> List<ModelDivision> {
  var found = List<ModelDivision>(), teams = List<ModelTeam>()
  @seat(0, edit teams, edit found)
  found.sorted()
}

// Returns those of the divisions that have every one of the teams.
pub fn with_teams(divisions: [ModelDivision], teams: [ModelTeam]) -> List<ModelDivision> {
  divisions.filter(division => teams.all(team => division.has(team)))
}

// Returns those of the divisions that none of them beats.
pub fn ModelClass.best(self, divisions: [ModelDivision]) -> List<ModelDivision> {
  // The highest wish number comes first, so one division beats another if its list is less.
  lists = divisions.map(division => {
    List.filled_by(@projects.size, lower => @pupils_getting(division, @projects.size - lower))
  })

  least = lists.min() else return []
  var best = List<ModelDivision>()
  for position, division in divisions {
    if lists[position] == least { best.push(division) }
  }

  best
}

pub fn ModelClass.pupils_getting(self, division: ModelDivision, wish: Int) -> Int {
  division.sum(((project, members)) => {
    members.count(member => @wish_number(@wishes[member], project) == wish)
  })
}

// Each of the two pupils leaves their team, and joins the one that the other left.
pub fn with_swap(take division: ModelDivision, one: Int, other: Int) -> ModelDivision {
  for edit team in division {
    (had_one, had_other) = (team.1.has(one), team.1.has(other))
    team.1.retain(member => member != one and member != other)
    if had_one { team.1.push(other) }
    if had_other { team.1.push(one) }
    team.1.sort()
  }

  division.sorted()
}

// Each pupil in turn joins a team or starts one.
fn ModelClass.seat(self, pupil: Int, edit teams: List<ModelTeam>, edit found: List<ModelDivision>) {
  if pupil == @wishes.size {
    if teams.all(team => @allows(team)) and @has_right_team_counts(teams) {
      found.push(teams.sorted())
    }

    return
  }

  for joined in 0..teams.size {
    if not @wishes[pupil].has(teams[joined].0) { continue }
    teams[joined].1.push(pupil)
    @seat(pupil + 1, edit teams, edit found)
    teams[joined].1.pop()
  }

  for project in @wishes[pupil] {
    teams.push((project, [pupil]))
    @seat(pupil + 1, edit teams, edit found)
    teams.pop()
  }
}

fn ModelClass.allows(self, team: ModelTeam) -> Bool {
  (project, members) = team
  not @is_closed(project)
    and @projects[project].least_size <= members.size <= @projects[project].most_size
    and members.all(member => @wishes[member].has(project))
    and not @apart.any(((first, second)) => members.has(first) and members.has(second))
}

fn ModelClass.has_right_team_counts(self, teams: [ModelTeam]) -> Bool {
  for id, project in @projects {
    (least, most) = project.team_count else continue
    if not least <= teams.count(team => team.0 == id) <= most { return false }
  }

  true
}

test "the model finds the 52 partitions of five pupils" {
  project = ModelProject { least_size: 1, most_size: 5, team_count: none }
  class = ModelClass { projects: [project], wishes: List.filled(5, [0]), apart: [] }
  expect class.teams().size == 31 and class.divisions().size == 52
}

test "random classes have no divisions, a few and many" {
  counts = List.filled_by(100, seed => random_class(seed).divisions().size)
  expect counts.count(n => n == 0) >= 10
  expect counts.count(n => 1 <= n < 20) >= 20
  expect counts.count(n => n >= 20) >= 20
}

test "in the model, any number of second wishes is better than one third" {
  seat = ModelProject { least_size: 1, most_size: 1, team_count: (1, 1) }
  pair = ModelProject { least_size: 2, most_size: 2, team_count: none }
  class = ModelClass {
    projects: [seat, seat, seat, seat, pair],
    wishes: [[0, 1], [1, 2], [2, 3], [0, 4, 3]],
    apart: [],
  }

  expect class.divisions().size == 2
  expect class.best(class.divisions()) == [[(0, [3]), (1, [0]), (2, [1]), (3, [2])]]
}

test "crowded classes have ties for the best, and best divisions that give a late wish" {
  var ties = 0, late = 0
  for seed in 0..40 {
    class = crowded_class(seed)
    best = class.best(class.divisions())
    ties += Int(best.size > 1)
    late += Int(
      best.any(division => [5, 6, 7, 8].any(wish => class.pupils_getting(division, wish) > 0))
    )
  }

  expect ties >= 10 and late >= 5
}
