// What the tests in scenarios/ share. They run the real main on a simulated machine, and each file
// there has one subject.
import server/scenarios { CommandResult }
import ./helpers { one_project }

pub const four = """
  project Robots size 2
  project Garden size 2 teams 0-1
  pupil Ann wants Robots Garden
  pupil Bo wants Robots
  pupil Cy wants Robots Garden
  pupil Di wants Robots
  apart Ann Bo
  """

const six = """
  project Play size 2-6 teams 0
  project Robots size 2-3 teams 1
  project Garden size 2-3 teams 1
  project Radio size 2 teams 0-1
  pupil Ann wants Play Robots Garden
  pupil Bo wants Robots Play Garden Radio
  pupil Cy wants Robots Radio Garden
  pupil Di wants Play Garden
  pupil Eve wants Garden Play Robots Radio
  pupil Finn wants Radio Robots Garden
  apart Ann Bo
  """

const example: [u8] = embed "../examples/class.txt"

pub const best_of_example = "78 divisions\n  wish 1: 9 pupils\n  wish 2: 3 pupils"

pub const needs_quotes = "A question of several words needs quotes"

// Runs the scene with these class files on the disk. The one called odd has no divisions.
pub fn with_tool(scene: fn()) {
  odd = one_project(5, "size 2")
  files: [(Str, [u8]); 4] = [("four", four), ("six", six), ("example", example), ("odd", odd)]
  scenarios.run(main, autostart: false, files: files, scene)
}

pub fn refused(exit_code: u8, message: Str) -> CommandResult {
  CommandResult { exit_code, stderr: "teams: {message}\n" }
}

pub fn printed(lines: [Str]) -> CommandResult { CommandResult { stdout: lines.join("\n") + "\n" } }
