// Answers the teacher's questions, a line at a time.
import big { Nat }
import ./class { PupilId }
import ./class_file
import ./dice { Dice }
import ./divisions { Divisions }
import ./rules { Team }

const help = """
  count                 how many divisions remain
  show NUMBER           the division with this number, from 1 up to the count
  draw                  one of the remaining divisions, each as likely as any other
  """

pub type QuestionError = unknown_question | bad_number(count: Nat) | no_divisions

QuestionError is Shown {
  fn text(self) -> Text {
    match self {
      :unknown_question => "that isn't a question, and help lists those that are"
      :bad_number(count) => "the divisions are numbered from 1 to {count}"
      :no_divisions => "the class has no divisions"
    }
  }
}

pub type Session { divisions: Divisions, dice: Dice }

pub fn Session.new(take divisions: Divisions, dice: Dice) -> Session { Session { divisions, dice } }

// A question that's refused prints nothing and changes nothing.
pub fn Session.answer(edit self, question: Str) {
  match class_file.words(question) {
    [] => {}
    ["help"] => Console.print(help)
    ["count"] => @print_count()
    ["show", number] => @show(number)
    ["draw"] => @print_division(@dice.below(@nonzero_count()))
    else => fail QuestionError.unknown_question
  }
}

fn Session.print_count(self) {
  count = @divisions.count()
  Console.print(if count == Nat.from_u64(1) { "1 division" } else { "{count} divisions" })
}

fn Session.nonzero_count(self) -> Nat {
  count = @divisions.count()
  if count.is_zero() { fail QuestionError.no_divisions }
  count
}

fn Session.show(self, digits: Str) {
  count = @nonzero_count()
  number = Nat.parse_decimal(digits, digits.size) else fail QuestionError.bad_number(count)
  index = number.checked_sub(Nat.from_u64(1)) else fail QuestionError.bad_number(count)
  if index.compare(count) >= 0 { fail QuestionError.bad_number(count) }
  @print_division(index)
}

fn Session.print_division(self, index: Nat) {
  teams = @divisions.at(index)
  Console.print("Division {index.add(Nat.from_u64(1))} of {@divisions.count()}")
  for team in teams { Console.print("  {@describe(team)}") }
}

fn Session.describe(self, team: Team) -> Text {
  "{@divisions.class.projects[team.project].name}: {@names(team.members)}"
}

fn Session.names(self, pupils: [PupilId]) -> Text {
  pupils.map(pupil => @divisions.class.pupils[pupil].name).join(" ")
}
