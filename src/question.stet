// Reads what a question asks. Whether its names and numbers are good is for the session to say.

pub type Question =
  | help
  | count
  | partners(pupils: [Str])
  | teams(only_possible: Bool)
  | show(number: Str)
  | draw
  | swap(number: Str, pupils: [Str])
  | fix(project: Str, pupils: [Str])
  | unfix(pupil: Str, number: Str?)
  | best
  | best_off(number: Str?)

// Each form that a question may have, and what it answers.
const forms: List<(Text, Text)> = [
  ("count", "how many divisions remain"),
  ("partners [PUPIL...]", "who can still work with each pupil, or with these"),
  ("teams", "the teams that are in a remaining division"),
  ("teams all", "every allowed team, even one that's in no division"),
  ("show NUMBER", "the division with this number, from 1 up to the count"),
  ("draw", "one of the remaining divisions, each as likely as any other"),
  (
    "swap NUMBER PUPIL PUPIL",
    "the division with this number, as it would be if these two changed places",
  ),
  ("fix PROJECT PUPIL...", "keep only the divisions that have this team, and number them afresh"),
  ("unfix PUPIL", "release the fixed team that this pupil is in"),
  ("unfix PUPIL NUMBER", "the same, and say the new number of the division that had this one"),
  ("best", "keep only the divisions that meet the pupils' wishes best"),
  ("best off", "go back to all the divisions that have the fixed teams"),
  ("best off NUMBER", "the same, and say the new number of the division that had this one"),
  ("help", "this list"),
]

pub const help = """
  {forms.map(((form, answer)) => "{form.pad_end(23)}  {answer}").join("\n")}

  On the command line, a question of several words needs quotes, as in 'show 5'.
  To use only each pupil's first N wishes, start the program with --wishes N.
  """

pub type NotUnderstood = unknown_question | wrong_form(right_forms: List<Text>)

NotUnderstood is Shown {
  fn text(self) -> Text {
    match self {
      :unknown_question => "that isn't a question, and help lists those that are"
      :wrong_form(right_forms) => "expected `{right_forms.join("` or `")}`"
    }
  }
}

// Returns none for a line that has no words.
pub fn parse(words: [Str]) -> Question? {
  match words {
    [] => none
    ["help"] => :help
    ["count"] => :count
    ["partners", ..] => :partners(words[1..])
    ["teams"] => :teams(only_possible: true)
    ["teams", "all"] => :teams(only_possible: false)
    ["show", number] => :show(number)
    ["draw"] => :draw
    ["swap", number, _, _] => :swap(number, words[2..])
    ["fix", project, _, ..] => :fix(project, words[2..])
    ["unfix", pupil] => :unfix(pupil, none)
    ["unfix", pupil, number] => :unfix(pupil, number)
    ["best"] => :best
    ["best", "off"] => :best_off(none)
    ["best", "off", number] => :best_off(number)
    [name, ..] => fail why_not_understood(name)
  }
}

fn why_not_understood(name: Str) -> NotUnderstood {
  right_forms = forms.map(((form, _)) => form).filter(form => form.cut(' ').0 == name)
  if right_forms.is_empty() { :unknown_question } else { :wrong_form(right_forms) }
}
