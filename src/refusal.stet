// Words the reasons that a question can't be answered, once it has been understood.
import big { Nat }
import ./class { Class }
import ./divisions { Divisions, FixError, number_of }
import ./rules { TeamFault }
import ./swap { SwapError }

pub type Refusal { reason: Text }

Refusal is Shown {
  fn text(self) -> Text { @reason }
}

pub fn no_divisions() -> Refusal { Refusal { reason: "the class has no divisions" } }

pub fn bad_number(count: Nat) -> Refusal {
  Refusal { reason: "the divisions are numbered from 1 to {count}" }
}

pub fn of_fix_or_unfix(class: Class, error: FixError) -> Refusal {
  reason = match error {
    :not_allowed(fault) => explain_fault(class, fault, "that project")
    :already_fixed(pupil) => "{class.pupil_name(pupil)} is already in a fixed team"
    :not_fixed(pupil) => "{class.pupil_name(pupil)} isn't in a fixed team"
    :leaves_none => "no remaining division has that team"
  }

  Refusal { reason }
}

// `start` is the index of the division that the swap was asked of.
pub fn of_swap(divisions: Divisions, error: SwapError, start: Nat) -> Refusal {
  class = divisions.class
  reason = match error {
    :same_team => "they're already in the same team"
    :not_allowed(project, fault) => explain_fault(class, fault, class.projects[project].name)
    :in_fixed_team(pupil) => {
      // With best on, an unfix could leave the division beaten, and with no number.
      next = if divisions.is_best_on { "best off" } else { "unfix {class.pupil_name(pupil)}" }
      "{class.pupil_name(pupil)} is in a fixed team. {advice(next, start)}"
    }
    :not_best => {
      "the result isn't one of the best divisions, so it has no number while best is on. "
        + advice("best off", start)
    }
  }

  Refusal { reason }
}

fn advice(question: Str, start: Nat) -> Text {
  "Ask `{question} {number_of(start)}`, and then swap in the division that it names"
}

fn explain_fault(class: Class, fault: TeamFault, project: Str) -> Text {
  match fault {
    :closed => "the project is closed"
    :wrong_size => "the project doesn't allow a team of that size"
    :not_signed_up(pupil) => "{class.pupil_name(pupil)} didn't sign up for {project}"
    :wish_left_out(pupil) => "--wishes left out {class.pupil_name(pupil)}'s wish for {project}"
    :kept_apart(one, other) => {
      "{class.pupil_name(one)} and {class.pupil_name(other)} must be kept apart"
    }
  }
}
