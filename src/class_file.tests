import random
import ./class { Pupil }
import ./helpers { invisible_marks, line_endings, with_marks }
import ./model { random_class }

const sample = """
  # Spring term
  project Robots size 2-3 teams 1
  project C# size 2

  pupil Ann wants Robots C#  # She prefers robots.
  pupil Zoë wants c#
  apart ANN ZOË
  """

test "a class file gives projects, sign-ups and pairs" {
  parsed = parse(sample)
  expect parsed.projects == [
    Project {
      name: "Robots",
      team_size: Limits { least: 2, most: 3 },
      team_count: Limits { least: 1, most: 1 },
    },
    Project { name: "C#", team_size: Limits { least: 2, most: 2 } },
  ]
  expect parsed.pupils == [
    Pupil { name: "Ann", projects: [0, 1], apart_from: [1] },
    Pupil { name: "Zoë", projects: [1], apart_from: [0] },
  ]
}

test "Windows line endings, a byte-order mark and a repeated pair change nothing" {
  expect parse("\u{feff}" + sample.replace("\n", "\r\n")) == parse(sample)
  expect parse("{sample}\napart Zoë Ann") == parse(sample)
}

test "every line counts, whatever comments and line endings are around it" {
  seed = each(0..100)
  plain = random_class(seed).file()
  comments = ["", " #", " # apart s0 s1", " #\tשלום\u{200f}"]
  var rng = random.new(seed), file = ""
  for line in plain.lines() {
    file.add(line + comments[rng.below(comments.size)] + line_endings[rng.below(line_endings.size)])
  }

  expect parse(file) == parse(plain)
  expect parse(file + "oops") fails :bad_line(number, _) and number == plain.lines().size + 1
}

// Returns the reason that a line is refused when it follows the sample.
fn refusal(line: Str) -> Text {
  _ = parse("{sample}\n{line}") catch e { return "{e}".trim_prefix("line 8: ") }
  "accepted"
}

test refusal {
  "team Ann"                              => SyntaxError.unknown_line.message
  "project Art"                           => SyntaxError.bad_project.message
  "project Art size 2 teams"              => SyntaxError.bad_project.message
  "project Art size 3-2"                  => SyntaxError.bad_range.message
  "project Art size 2-"                   => SyntaxError.bad_range.message
  "project Art size 2 teams -1"           => SyntaxError.bad_range.message
  "project Art size 99999999999999999999" => SyntaxError.bad_range.message
  "project Art size 72057594037927937"    => SyntaxError.bad_range.message
  "project Art size 72057594037927936"    => "accepted"
  "project Art size 0-2"                  => SyntaxError.empty_team.message
  "project Art size 2 teams 0"            => "accepted"
  "project robots size 2"                 => "robots is named twice"
  "pupil Bo wants"                        => SyntaxError.bad_pupil.message
  "pupil Bo Li wants Robots"              => SyntaxError.bad_pupil.message
  "pupil Bo wants Art"                    => "no project called Art has been listed"
  "pupil Bo wants Robots Robots"          => "Robots is named twice"
  "pupil ann wants Robots"                => "ann is named twice"
  "pupil B\u{1b}o wants Robots"           => SyntaxError.unprintable.message
  "apart Ann"                             => SyntaxError.bad_pair.message
  "apart Ann Ann"                         => "Ann is named twice"
  "apart Ann Bo"                          => "no pupil called Bo has been listed"
}

expect parse("project Art size 1 teams 0\npupil Ann wants Art Art") fails :bad_line(2, _)
expect parse("project Art size 2") fails :no_pupils

test "however a name is spelled, it can be listed only once, and means the same everywhere" {
  var rng = random.new(each(0..50))

  // A mark mustn't come between a letter and its accent, or keep a space from being trimmed.
  spellings = ["Zoë", "ZOË", "zoe\u{308}", "Zoë\u{a0}"]
  names = List.filled_by(3, _ => with_marks(spellings[rng.below(spellings.size)], edit rng))
  (listed, used, again) = (names[0], names[1], names[2])
  file = """
    project Art size 1
    project {listed} size 1
    pupil Bo wants Art
    pupil {listed} wants {used}
    apart Bo {used}
    """

  parsed = parse(file)
  expect parsed.projects[1].name == listed
  expect parsed.pupils[1] == Pupil { name: listed, projects: [1], apart_from: [0] }
  expect parsed.find_project(again) == 1 and parsed.find_pupil(again) == 1
  for line in [
    "project {again} size 1",
    "pupil {again} wants Art",
    "pupil Cy wants {used} {again}",
    "apart {used} {again}",
  ] {
    expect parse("{file}\n{line}") fails :bad_line(6, reason) and reason == "{again} is named twice"
  }
}

test "a name needs more than invisible marks" {
  name = invisible_marks[each(0..6)] + each("", "\u{200b}", "\u{feff}\u{ad}")
  for line in ["project {name} size 1", "pupil {name} wants Robots"] {
    expect refusal(line) == "a name has only invisible characters"
  }
}

test "other names that look alike are different" {
  (one, other) = each(
    ("Ann", "\u{410}nn"),  // That's a Cyrillic A.
    ("Ann", "\u{ff21}nn"),
    ("Ann", "Ann\u{2061}"),
    ("Ann", "Ann\u{fe0f}"),
    ("Jo-Ann", "Jo\u{2011}Ann"),
    ("Jo-Ann", "Jo\u{ad}Ann"),
    ("İpek", "ipek"),
    ("İpek", "Ipek"),
    ("Işık", "IŞIK"),
    ("Işık", "Işik"),
  )

  expect parse("project P size 1\npupil {one} wants P\npupil {other} wants P").pupils.size == 2
}
