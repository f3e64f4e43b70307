import big { Nat }
import random { Rng }
import ./budget { Budget, max_limit }
import ./class_file
import ./diagram { Diagram, Node, complete, dead_end }
import ./divisions { Divisions }
import ./filter { Filter }
import ./model { ModelDivision, ModelTeam }
import ./plan { Plan }
import ./rules { Team }
import ./team_list { TeamId }

// Every way to end a line that Unicode has (UAX #14).
pub const line_endings: List<Text> = [
  "\n",
  "\r\n",
  "\r",
  "\u{b}",
  "\u{c}",
  "\u{85}",
  "\u{2028}",
  "\u{2029}",
]

// The characters that make no difference to a name.
pub const invisible_marks: List<Text> = [
  "\u{ad}",
  "\u{200b}",
  "\u{200c}",
  "\u{200d}",
  "\u{2060}",
  "\u{feff}",
]

// Returns the name with some of those before, between and after its characters.
pub fn with_marks(name: Str, edit rng: Rng) -> Text {
  var marked = ""
  for piece in name.char_list().map(c => "{c}") + [""] {
    while rng.chance(0.3) { marked.add(invisible_marks[rng.below(invisible_marks.size)]) }
    marked.add(piece)
  }

  marked
}

pub fn ample_budget() -> Budget { Budget.new(max_limit) }

pub fn as_model(team: Team) -> ModelTeam {
  (Int(team.project), team.members.map(member => Int(member)))
}

pub fn from_model(team: ModelTeam) -> Team {
  Team { project: u32(team.0), members: team.1.map(member => u32(member)) }
}

pub fn as_index(position: Int) -> Nat { Nat.from_u64(u64(position)) }

pub fn plan_for(file: Str) -> Plan {
  var budget = ample_budget()
  Plan.new(class_file.parse(file), edit budget)
}

pub fn diagram_for(file: Str) -> Diagram {
  var budget = ample_budget()
  Diagram.new(class_file.parse(file), edit budget)
}

pub fn divisions_of(file: Str) -> Divisions { Divisions.new(class_file.parse(file), max_limit) }

// Returns the remaining divisions, in the order of their numbers.
pub fn numbered(divisions: Divisions) -> List<ModelDivision> {
  count = divisions.count().to_u64() else panic("these classes are small")
  List.filled_by(Int(count), position => divisions.at(as_index(position)).map(as_model))
}

// Returns the teams on each open path from a node, in the order of their numbers.
pub fn open_paths(nodes: [Node], filter: Filter, id: Int) -> List<List<TeamId>> {
  if id == dead_end { return [] }
  if id == complete { return [[]] }
  node = filter.apply(nodes, id)
  open_paths(nodes, filter, node.high).map(rest => [node.team] + rest)
    + open_paths(nodes, filter, node.low)
}

// Returns a class file in which pupils s0, s1 and so on all want the one project, Art.
pub fn one_project(pupil_count: Size, limits: Str) -> Text {
  "project Art {limits}\n" + List.filled_by(pupil_count, id => "pupil s{id} wants Art\n").join("")
}

// Returns a class file in which each pupil works alone on either of two projects.
pub fn two_ways_each(pupil_count: Size) -> Text {
  pupils = List.filled_by(pupil_count, id => "pupil s{id} wants Art Music\n")
  "project Art size 1\nproject Music size 1\n" + pupils.join("")
}
