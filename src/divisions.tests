import codec
import random
import sha256
import ./budget { TooComplex, max_limit }
import ./class_file
import ./helpers {
  ample_budget, as_index, as_model, divisions_of, from_model, numbered, two_ways_each,
}
import ./model {
  ModelClass, ModelDivision, ModelProject, ModelTeam, random_class, random_or_crowded_class,
  with_teams,
}

// Returns the division at each index, sorted.
fn Divisions.list(self) -> List<ModelDivision> { numbered(self).sorted() }

test "under any memory limit, a class is refused or counted in full" {
  class = random_class(each(0..20))
  expected = Nat.from_u64(u64(class.divisions().size))
  parsed = class_file.parse(class.file())
  var has_fitted = false
  for limit in 0..60_000 by 97 {
    divisions = Divisions.new(parsed, limit) catch TooComplex {} {
      expect not has_fitted
      continue
    }

    has_fitted = true
    expect divisions.count() == expected
  }

  expect has_fitted
}

test "a class is only accepted if there's room to ask it anything" {
  class = class_file.parse(two_ways_each(300))
  var budget = ample_budget()
  diagram = Diagram.new(class, edit budget)
  expect diagram.nodes.size == 602 and diagram.teams.count() == 600

  // A node has a count of five limbs, a flag and a cut, and each two pupils have a flag as
  // partners. Under a limit this low, the tables get half.
  needed = budget.used + 602 * (5 * 8 + 2) + 600 * question_bytes_per_team + 300 * 300
  expect Divisions.new(class, 2 * needed) succeeds
  expect Divisions.new(class, 2 * (needed - 1)) fails TooComplex {}
}

test "each of the model's divisions has exactly one index" {
  class = random_class(each(0..300))
  expect divisions_of(class.file()).list() == class.divisions()
}

// Teachers write these numbers down. Only record a new hash if the random classes have changed.
test "each division keeps the number that it had in earlier versions" {
  var listed = ""
  for seed in 0..300 {
    listed.add("{numbered(divisions_of(random_class(seed).file()))}\n")
  }

  expect codec.hex(sha256.sha256(listed))
    == "043b1f5e28e71756364ebe1cffb24455d578f8ad0d354c86b4ede87c91f185de"
}

test "every range that's accepted has its plain meaning, however large" {
  huge = (1 << each(7..=56)) + each(-1, 0, 1)
  if huge > Size.largest() { return }
  var rng = random.new(huge)
  for position in 0..4 {
    var class = random_class(rng.below(1000), most_pupils: 5)
    edit project = class.projects[rng.below(class.projects.size)]
    top = [huge, Size.largest()][rng.below(2)]
    match position {
      0 => project.most_size = huge
      1 => project = ModelProject { ..project, least_size: huge, most_size: top }
      2 => project.team_count = (rng.below(3), huge)
      else => project.team_count = (huge, top)
    }

    var divisions = divisions_of(class.file())
    expect divisions.list() == class.divisions()
    expect divisions.teams(only_possible: false) == class.teams()
    divisions.set_best(true)
    expect divisions.list() == class.best(class.divisions())
  }
}

test "indexes stay apart beyond 64 bits" {
  // A pupil's project is one bit of the index, and the first pupil's is the highest.
  index = Nat.from_u64(3).pow(each(0, 40, 41, 81, 82))
  divisions = divisions_of(two_ways_each(130))
  for team in divisions.at(index) {
    expect index.has_bit(129 - team.members[0]) == (team.project == 1)
  }

  expect divisions.index_of(divisions.at(index)) == index
}

test "only a whole division has an index, with its teams in any order" {
  divisions = divisions_of(two_ways_each(3))
  teams = divisions.at(Nat.from_u64(5))
  expect divisions.index_of(teams.reversed()) == Nat.from_u64(5)
  expect divisions.index_of([]) is none and divisions.index_of(teams[1..]) is none
  expect divisions.index_of(teams + [Team { project: 0, members: [0, 1] }]) is none
  expect divisions.index_of(teams + [Team { project: 0, members: [2] }]) is none
}

fn Divisions.teams(self, only_possible: Bool) -> List<ModelTeam> {
  var teams = List<ModelTeam>()
  @each_team(only_possible, team => teams.push(as_model(team)))
  teams
}

test "after any fixing and unfixing, the divisions with every fixed team remain" {
  seed = each(0..200)
  expect_model_answers(random_class(seed), seed, may_ask_best: false)
}

test "while best is on, the best of those remain, and it makes no difference to a fix" {
  seed = each(0..200)
  expect_model_answers(random_or_crowded_class(seed), seed, may_ask_best: true)
}

// A fix may name the pupils in any order.
fn backwards(team: ModelTeam) -> Team { from_model((team.0, team.1.reversed())) }

fn expect_model_answers(class: ModelClass, seed: Int, may_ask_best: Bool) {
  (allowed, all) = (class.teams(), class.divisions())
  var divisions = divisions_of(class.file()), fixed = List<ModelTeam>(), rng = random.new(seed)
  var is_best_on = false
  for _ in 0..8 {
    if may_ask_best and rng.chance(0.5) {
      is_best_on = rng.chance(0.7)
      divisions.set_best(is_best_on)
    }

    team = rng.choice(allowed) else return
    if rng.chance(0.75) {
      if with_teams(all, fixed + [team]).size > 0 and not fixed.has(team) {
        divisions.fix(backwards(team))
        fixed.push(team)
      } else {
        expect divisions.fix(backwards(team)) fails :leaves_none | :already_fixed(_)
      }
    } else if fixed.find_where(other => other.1.has(team.1[0])) is some(position) {
      divisions.unfix(u32(team.1[0]))
      fixed.remove(position)
    } else {
      expect divisions.unfix(u32(team.1[0])) fails :not_fixed(_)
    }

    eligible = with_teams(all, fixed)
    remaining = if is_best_on { class.best(eligible) } else { eligible }
    expect divisions.list() == remaining and divisions.is_best_on == is_best_on
    grants = divisions.best_grants
    expect is_best_on or grants.is_empty()
    if is_best_on and remaining.first() is some(division) {
      expect grants == List.filled_by(grants.size, at => class.pupils_getting(division, at + 1))
    }

    // A run that goes straight here numbers them alike, in the order that they have with best off.
    var direct = divisions_of(class.file())
    for wanted in fixed.reversed() { direct.fix(backwards(wanted)) }
    in_order = numbered(divisions)
    expect in_order == numbered(direct).filter(division => remaining.has(division))

    // Each remaining division is found at its index, and no other is found.
    for division in all {
      expect divisions.index_of(division.map(from_model)) == in_order.find(division).map(as_index)
    }

    possible = allowed.filter(candidate => remaining.any(division => division.has(candidate)))
    expect divisions.teams(only_possible: true) == possible
    expect divisions.teams(only_possible: false) == allowed
    for pupil, row in divisions.partners() {
      expect row == List.filled_by(class.wishes.size, other => {
        other != pupil and possible.any(((_, members)) => members.has(pupil) and members.has(other))
      })
    }
  }
}

test "fixing a team halves a count of several limbs, and unfixing restores it" {
  var divisions = divisions_of(two_ways_each(128))
  divisions.fix(Team { project: 1, members: [70] })
  expect divisions.count() == Nat.from_u64(2).pow(127)
  divisions.unfix(70)
  expect divisions.count() == Nat.from_u64(2).pow(128)
}

test "the best can have a count of several limbs, and best off restores the whole count" {
  // Each of 50 groups of four can pair off in three ways, or have some of them work alone.
  var file = "project Alone size 1\n"
  for group in 0..50 {
    file.add("project P{group} size 2\n")
    for id in 0..4 { file.add("pupil s{group}-{id} wants P{group} Alone\n") }
  }

  var divisions = divisions_of(file)
  divisions.set_best(true)
  expect divisions.count() == Nat.from_u64(3).pow(50) and divisions.best_grants == [200, 0]
  divisions.fix(Team { project: 0, members: [70] })
  expect divisions.count() == Nat.from_u64(3).pow(50) and divisions.best_grants == [198, 2]
  divisions.set_best(false)
  expect divisions.count() == Nat.from_u64(10).pow(49).mul(Nat.from_u64(4))
}

// Returns the class's file, with a few closed projects among its own, and random wishes for them.
fn with_closed_projects(class: ModelClass, seed: Int) -> Text {
  var rng = random.new(seed), lines = class.file().lines().map(line => "{line}")
  for id in 0..1 + rng.below(3) {
    for edit line in lines {
      if line.starts_with("pupil") and rng.chance(0.6) { line.add(" Closed{id}") }
    }

    least = 1 + rng.below(3)
    limits = "size {least}-{least + rng.below(9)} teams {["0", "0-0"][rng.below(2)]}"
    lines.insert(rng.below(class.projects.size + 1), "project Closed{id} {limits}")
  }

  lines.join("\n")
}

fn Divisions.named_teams(self, only_possible: Bool) -> List<(Text, List<Int>)> {
  @teams(only_possible).map(((project, members)) => (@class.projects[project].name, members))
}

// Returns the lowest limit that the class fits in, which leaves out the bytes of its file.
fn least_limit(class: Class) -> MemoryLimit {
  var low: MemoryLimit = 0, high: MemoryLimit = 16 << 20
  while high - low > 1 {
    middle = (low + high) / 2
    _ = Divisions.new(class, middle) catch _ {
      low = middle
      continue
    }

    high = middle
  }

  high
}

test "closing a project is the same as striking it from the file, and needs no more memory" {
  seed = each(0..100)
  class = random_class(seed, most_pupils: 10)
  (struck, closed) = (divisions_of(class.file()), divisions_of(with_closed_projects(class, seed)))
  expect least_limit(closed.class) == least_limit(struck.class)
  expect closed.count() == struck.count() and closed.partners() == struck.partners()
  for only_possible in [false, true] {
    expect closed.named_teams(only_possible) == struck.named_teams(only_possible)
  }
}

// Returns each division as its teams, with the projects' names in place of their ids.
fn Divisions.named(self) -> List<List<(Text, List<Int>)>> {
  numbered(self).map(division => {
    division.map(((project, members)) => (@class.projects[project].name, members)).sorted()
  })
}

test "listing the projects in another order can change the numbers, but not the divisions" {
  var renumbered = 0
  for seed in 0..200 {
    class = random_class(seed)
    file = class.file()
    var lines = file.lines(), rng = random.new(seed)
    rng.shuffle(edit lines[..class.projects.size])
    (listed, shuffled) = (divisions_of(file).named(), divisions_of(lines.join("\n")).named())
    expect shuffled.sorted() == listed.sorted()
    renumbered += Int(shuffled != listed)
  }

  expect renumbered >= 10
}

test "a limit on wishes is the same as striking the later ones, and needs no more memory" {
  (class, wish_limit) = (random_class(each(0..60), most_pupils: 10), each(1, 2, 3))
  struck = divisions_of(class.with_first_wishes(wish_limit).file())
  limited = Divisions.new(class_file.parse(class.file(), wish_limit), max_limit)
  expect least_limit(limited.class) == least_limit(struck.class)
  expect limited.diagram == struck.diagram
}
