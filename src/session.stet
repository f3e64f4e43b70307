// Answers the teacher's questions, a line at a time.
import big { Nat }
import ./class_file
import ./divisions { Divisions }

const help = """
  count                 how many divisions remain
  """

pub type QuestionError = unknown_question

QuestionError is Shown {
  fn text(self) -> Text {
    match self {
      :unknown_question => "that isn't a question, and help lists those that are"
    }
  }
}

pub type Session { divisions: Divisions }

pub fn Session.new(take divisions: Divisions) -> Session { Session { divisions } }

// A question that's refused prints nothing and changes nothing.
pub fn Session.answer(edit self, question: Str) {
  match class_file.words(question) {
    [] => {}
    ["help"] => Console.print(help)
    ["count"] => @print_count()
    else => fail QuestionError.unknown_question
  }
}

fn Session.print_count(self) {
  count = @divisions.count()
  Console.print(if count == Nat.from_u64(1) { "1 division" } else { "{count} divisions" })
}
