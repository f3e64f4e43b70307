// teams CLASS [QUESTION...]
//
// Builds the diagram of a class's divisions once, and then answers questions from it.
import big { Nat }
import cli
import io
import printf
import settings
import system
import ./budget { MemoryLimit, largest_file, left_after_reading, longest_question }
import ./class { Class, no_limit }
import ./class_file
import ./dice { Dice }
import ./divisions { Divisions }
import ./question { NotUnderstood }
import ./session { Session }
import ./input

// Counts, filters and draws the divisions of a class into project teams.
data Options {
  class_file: cli.File,  // the projects, the pupils and the pairs to keep apart
  questions: List<Text>,  // such as best, 'swap 1 Ann Bo' or help. With none, reads standard input
  memory: Memory = Memory { bytes: 1 << 30 },  // refuse a class that needs more than this
  seed: Int?,  // make the draws repeatable
  wishes: WishLimit?,  // use only each pupil's first N wishes
}

Options is cli.Cli {
  class_file as "CLASS", questions as "QUESTION", memory as "--memory SIZE", wishes as "--wishes N"
}

type Memory { bytes: MemoryLimit }

Memory is Shown {
  fn text(self) -> Text { printf.format_size(@bytes, :binary) }
}

Memory is FromText {
  misfit = "must be a size such as 500M, and at most 32G"

  fn read(text: Str) -> Memory? {
    Memory { bytes: try MemoryLimit.of(try settings.SizeBase.binary.parse_size(text)) }
  }
}

type WishLimit { count: Size }

WishLimit is Shown {
  fn text(self) -> Text { "{@count}" }
}

WishLimit is FromText {
  misfit = "must be a whole number of at least 1"

  fn read(text: Str) -> WishLimit? {
    if (try Nat.parse_decimal(text, text.size)).is_zero() { return none }

    // Nobody has so many wishes that their number isn't a Size.
    count = text.to_int() else no_limit
    WishLimit { count: Size.of(count) else no_limit }
  }
}

const exit_bad_question: u8 = 1
const exit_bad_input: u8 = 2
const exit_too_complex: u8 = 3

fn main() -> u8 {
  // No question is answered unless the whole class fitted.
  claim before Session.answer(_, _) { Divisions.new returned _ }
  claim if Divisions.new failed _ { result == exit_too_complex and Console.print never called }

  options = cli.read<Options>("teams") catch e { return cli.report(e) }
  limit = options.memory.bytes
  text = io.read_text(options.class_file.path(), max_bytes: largest_file(limit)) catch e {
    // Neither fewer wishes nor another order would make the file smaller.
    if e.reason is :too_large { return report_too_complex(options.memory, hints: []) }
    return report(exit_bad_input, "{e}")
  }

  class = class_file.parse(text, options.wishes?.count else no_limit) catch e {
    return report(exit_bad_input, "{options.class_file}: {e}")
  }

  hints = hints_to_fit(class)
  divisions = Divisions.new(class, left_after_reading(limit, text.size)) catch _ {
    return report_too_complex(options.memory, hints)
  }

  var session = Session.new(divisions, Dice.new(options.seed))
  if options.questions.is_empty() {
    return answer_stdin(edit session, longest_question(text.size)) catch e {
      report(exit_bad_input, "{e}")
    }
  }

  for question in options.questions {
    if not answer(edit session, question, is_argument: true) { return exit_bad_question }
  }

  0
}

// Someone at a terminal can try a refused question again. A script is stopped, since its later
// questions may depend on that one.
fn answer_stdin(edit session: Session, max_line_bytes: Size) -> u8 {
  is_interactive = Terminal.is_terminal(:input)
  var stdin = io.stdin()
  if is_interactive {
    io.print_error("Ready. Type help for the questions, or Ctrl-D to leave.")
  }

  while stdin.read_line(max_line_bytes) is some(line) {
    if not answer(edit session, line.utf8_lossy(), is_argument: false) and not is_interactive {
      return exit_bad_question
    }
  }

  0
}

// Answers the question on each line. If one is refused, it stops there and returns false.
fn answer(edit session: Session, text: Str, is_argument: Bool) -> Bool {
  for question in input.lines(text) {
    session.answer(question) catch e {
      var message = "{input.excerpt(question)}: {e}"
      if is_argument and e is NotUnderstood(_) {
        message.add(". A question of several words needs quotes")
      }

      _ = report(exit_bad_question, message)
      return false
    }
  }

  true
}

// Returns what the teacher could try, should the class be too complex.
fn hints_to_fit(class: Class) -> List<Text> {
  var hints = List<Text>()
  most = class.most_wishes()
  if most > 1 {
    hints.push("Try --wishes {most - 1}, which uses only each pupil's first wishes")
  }

  if class.projects.count(project => not project.is_closed()) > 1 {
    hints.push("Listing the projects in another order may help, and loses no division")
  }

  hints
}

fn report_too_complex(memory: Memory, hints: [Text]) -> u8 {
  var message = "the class is too complex for the --memory limit of {memory}"
  for hint in hints { message.add(". {hint}") }
  report(exit_too_complex, message)
}

// Prints the message on standard error, with any control characters escaped, and returns the code.
fn report(exit_code: u8, message: Str) -> u8 {
  io.report(exit_code, "teams: {system.unquoted_line(message)}")
}
