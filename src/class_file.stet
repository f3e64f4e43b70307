// Reads a class file, which has lines such as these:
//
//     project Robots size 3-4 teams 1
//     pupil Ann wants Robots Garden
//     apart Ann Bo  # A comment runs to the end of its line.
import ./class { Class, Limits, Project, any_number, no_limit }
import ./input

pub type ParseError = bad_line(line_number: Int, reason: Text) | no_pupils

ParseError is Shown {
  fn text(self) -> Text {
    match self {
      :bad_line(line_number, reason) => "line {line_number}: {reason}"
      :no_pupils => "the class has no pupils"
    }
  }
}

table SyntaxError | message: Str {
  unknown_line    | "a line begins with project, pupil or apart"
  bad_project     | "expected `project NAME size RANGE`, and perhaps `teams RANGE`"
  bad_pupil       | "expected `pupil NAME wants PROJECT...`"
  bad_pair        | "expected `apart PUPIL PUPIL`"
  bad_range       | "a range is a number such as 3, or two rising numbers such as 3-4"
  empty_team      | "a team needs at least one pupil"
  unprintable     | "there's a control character"
}

SyntaxError is Shown {
  fn text(self) -> Text { @message }
}

pub fn parse(text: Str, wish_limit: Size = no_limit) -> Class {
  var parsed = Class.new(wish_limit), line_number = 0
  for line in input.lines(text.trim_prefix("\u{feff}")) {
    line_number += 1
    add_line(edit parsed, line) catch e { fail ParseError.bad_line(line_number, "{e}") }
  }

  if parsed.pupils.is_empty() { fail ParseError.no_pupils }
  parsed
}

fn add_line(edit parsed: Class, line: Str) {
  parts = input.words(line)
  if parts.any(word => word.char_list().any(c => c.is_unsafe_to_print())) {
    fail SyntaxError.unprintable
  }

  match parts {
    [] => {}
    ["project", name, "size", size] => parsed.add_project(project(name, size, any_number))
    ["project", name, "size", size, "teams", count] => {
      parsed.add_project(project(name, size, parse_limits(count)))
    }
    ["project", ..] => fail SyntaxError.bad_project
    ["pupil", name, "wants", _, ..] => parsed.add_pupil(name, parts[3..])
    ["pupil", ..] => fail SyntaxError.bad_pupil
    ["apart", first, second] => parsed.keep_apart(first, second)
    ["apart", ..] => fail SyntaxError.bad_pair
    else => fail SyntaxError.unknown_line
  }
}

fn project(name: Str, size: Str, team_count: Limits) -> Project {
  team_size = parse_limits(size)
  if team_size.least == 0 { fail SyntaxError.empty_team }
  Project { name, team_size, team_count }
}

fn parse_limits(range: Str) -> Limits {
  (first, second) = range.cut('-')
  least = parse_size(first)
  most = parse_size(second else first)
  if least > most { fail SyntaxError.bad_range }
  Limits { least, most }
}

fn parse_size(digits: Str) -> Size {
  number = digits.parse_digits(10) else fail SyntaxError.bad_range
  Size.of(number) else fail SyntaxError.bad_range
}
