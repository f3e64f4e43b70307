// These tests ask as a teacher would, and go only by what's printed.
import random { Rng }
import ./helpers { divisions_of, two_ways_each, with_marks }
import ./model {
  ModelClass, ModelDivision, ModelTeam, random_or_crowded_class, with_swap, with_teams,
}

fn session_for(file: Str) -> Session { Session.new(divisions_of(file), Dice.new(1)) }

type Screen { lines: List<Text> = [] }

Screen is Console {
  fn print(edit self, line: Str) { @lines.push(line) }
  fn line(edit self, line: LogLine) { @lines.push("{line}") }
}

// Returns the lines that the question prints.
fn Session.ask(edit self, question: Str) -> List<Text> {
  var screen = Screen {}
  with Console = edit screen { @answer(question) }
  screen.lines
}

fn number_in(word: Str) -> Int { word.to_int() else panic("that isn't a number") }

// Reads a division of one of the model's classes, from what `show` or `swap` printed.
fn read_division(lines: [Text]) -> ModelDivision {
  lines[1..].map(line => {
    names = line.replace(":", "")
      .words()
      .filter(word => not word.starts_with("("))
      .map(name => number_in(name[1..]))
    (names[0], copy names[1..])
  })
}

// A session in which some teams are fixed and best may be on, and one of its remaining divisions.
type Scene { session: Session, fixed: List<ModelTeam>, is_best_on: Bool, number: Int }

fn random_scene(class: ModelClass, all: [ModelDivision], edit rng: Rng) -> Scene? {
  var session = session_for(class.file())
  fixed = (try rng.choice(all)).filter(_ => rng.chance(0.5))
  for (project, members) in fixed {
    _ = session.ask("fix P{project} {members.map(member => "s{member}").join(" ")}")
  }

  is_best_on = rng.chance(0.5)
  count = session.ask(if is_best_on { "best" } else { "count" })[0].cut(' ').0
  number = 1 + rng.below(number_in(count))
  Scene { session, fixed, is_best_on, number }
}

test "following the advice on a refused swap leads to that swap of the same division" {
  var times_advised = List.filled(4, 0)
  for seed in 0..300 {
    class = random_or_crowded_class(seed)
    all = class.divisions()
    var rng = random.new(seed)
    scene = random_scene(class, all, edit rng) else continue
    for one in 0..class.wishes.size {
      for other in 0..one {
        var session = copy scene.session, number = scene.number, advised = 0
        mine = read_division(session.ask("show {number}"))
        wanted = with_swap(mine, one, other)
        if not all.has(wanted) or mine.any(team => team.1.has(one) and team.1.has(other)) {
          continue
        }

        loop {
          swapped = session.ask("swap {number} s{one} s{other}") catch e {
            advice = "{e}".split('`').map(part => "{part}").get(1) else panic("there's no advice")
            moved = session.ask(advice).reversed()[0]
            number = number_in(moved.trim_prefix("Division {number} is now Division "))
            expect read_division(session.ask("show {number}")) == mine

            // At worst, best and a fixed team for each pupil are in the way.
            advised += 1
            expect advised <= 3
            continue
          }

          expect read_division(swapped) == wanted
          break
        }

        times_advised[advised] += 1
      }
    }
  }

  // This would show little if the advice was seldom needed, or never more than once.
  expect times_advised.all(times => times >= 20)
}

test "with a number, unfix and best off answer as without, and then say where that division is" {
  var moved = 0, beaten = 0
  for seed in 0..300 {
    class = random_or_crowded_class(seed)
    all = class.divisions()
    var rng = random.new(seed)
    scene = random_scene(class, all, edit rng) else continue
    var changes: List<(Text, List<ModelDivision>)> = [("best off", with_teams(all, scene.fixed))]
    for team in scene.fixed {
      eligible = with_teams(all, scene.fixed.filter(other => other != team))
      remaining = if scene.is_best_on { class.best(eligible) } else { eligible }
      changes.push(("unfix s{team.1[rng.below(team.1.size)]}", remaining))
    }

    for (question, remaining) in changes {
      var plain = copy scene.session, session = copy scene.session
      mine = read_division(plain.ask("show {scene.number}"))
      var expected = plain.ask(question)
      if remaining.has(mine) {
        var number = 1
        while read_division(plain.ask("show {number}")) != mine { number += 1 }
        expected.push("Division {scene.number} is now Division {number}")
        moved += Int(number != scene.number)
      } else {
        expected.push("Division {scene.number} is no longer among the best")
        beaten += 1
      }

      expect session.ask("{question} {scene.number}") == expected
      for later in ["count", "teams", "draw"] { expect session.ask(later) == plain.ask(later) }
    }
  }

  expect moved >= 50 and beaten >= 20
}

test "invisible marks in a question's names make no difference to its answer" {
  var rng = random.new(each(0..20))
  file =
    "project Art size 1-2\n" + ["Ann", "Bo", "Cy"].map(name => "pupil {name} wants Art\n").join("")
  var plain = session_for(file), pasted = session_for(file)
  for question in [
    "partners Ann Bo",
    "swap 2 Ann Cy",
    "fix Art Ann Bo",
    "unfix Bo",
    "fix Art Cy",
    "unfix Cy 1",
  ] {
    marked = question.words().map(word => {
      if word[0] is 'A'..='Z' { with_marks(word, edit rng) } else { "{word}" }
    })

    expect pasted.ask(marked.join(" ")) == plain.ask(question)
  }
}

// Whether the words after a question's name are of the right kind and number for it.
fn fits(name: Str, rest: [Text]) -> Bool {
  match name {
    "help" | "count" | "draw" => rest.is_empty()
    "partners" => true
    "teams" => rest.is_empty() or rest == ["all"]
    "show" => rest.size == 1
    "swap" => rest.size == 3
    "fix" => rest.size >= 2
    "unfix" => 1 <= rest.size <= 2
    "best" => rest.is_empty() or (rest[0] == "off" and rest.size <= 2)
    else => false
  }
}

table right_forms(name: Str) -> Str? {
  "help"     => "`help`"
  "count"    => "`count`"
  "partners" => "`partners [PUPIL...]`"
  "teams"    => "`teams` or `teams all`"
  "show"     => "`show NUMBER`"
  "draw"     => "`draw`"
  "swap"     => "`swap NUMBER PUPIL PUPIL`"
  "fix"      => "`fix PROJECT PUPIL...`"
  "unfix"    => "`unfix PUPIL` or `unfix PUPIL NUMBER`"
  "best"     => "`best` or `best off` or `best off NUMBER`"
  else       => none
}

test "whatever words follow a question's name, it's never said not to be a question" {
  name = each(
    "help",
    "count",
    "partners",
    "teams",
    "show",
    "draw",
    "swap",
    "fix",
    "unfix",
    "best",
    "off",
    "sho",
    "shows",
    "NUMBER",
  )

  vocabulary = ["all", "off", "1", "s0", "s1", "Art"]
  var session = session_for(two_ways_each(3))
  for size in 0..=4 {
    for choice in 0..6.pow(size) {
      rest = List.filled_by(size, at => "{vocabulary[choice / 6.pow(at) % 6]}")
      var reason = ""
      _ = session.ask("{name} {rest.join(" ")}") catch e {
        reason = "{e}"
        []
      }

      if fits(name, rest) {
        expect not reason.contains("expected") and not reason.contains("isn't a question")
      } else if right_forms(name) is some(right) {
        expect reason == "expected {right}"
      } else {
        expect reason == "that isn't a question, and help lists those that are"
      }
    }
  }
}
