// teams CLASS
//
// Reads a class file, and answers questions about the ways to divide the class into teams.
import cli
import io
import system
import ./class_file

// Counts, filters and draws the divisions of a class into project teams.
data Options { class_file: cli.File }

Options is cli.Cli { class_file as "CLASS" }

const exit_bad_input: u8 = 2

// Prints the message on standard error, with any control characters escaped, and returns the code.
fn report(exit_code: u8, message: Str) -> u8 {
  io.report(exit_code, "teams: {system.unquoted_line(message)}")
}

fn main() -> u8 {
  options = cli.read<Options>("teams") catch e { return cli.report(e) }
  text = io.read_text(options.class_file.path()) catch e { return report(exit_bad_input, "{e}") }
  class = class_file.parse(text) catch e {
    return report(exit_bad_input, "{options.class_file}: {e}")
  }

  Console.print(class.pupils.size.with_noun("pupil", "pupils"))
  0
}
