// Answers the teacher's questions, a line at a time. question.stet reads them, and reply.stet and
// refusal.stet have the wording.
import big { Nat }
import ./class { NameError }
import ./dice { Dice }
import ./divisions { Divisions }
import ./input
import ./question
import ./refusal { Refusal }
import ./reply
import ./rules { Team }
import ./swap { swapped_index }

pub type Session { divisions: Divisions, dice: Dice }

pub fn Session.new(take divisions: Divisions, dice: Dice) -> Session { Session { divisions, dice } }

// A question that's refused prints nothing and changes nothing.
pub fn Session.answer(edit self, line: Str) {
  claim if fails { Console.print never called }
  claim if fails {
    @divisions.fixed == old @divisions.fixed
      and @divisions.is_best_on == old @divisions.is_best_on
      and @divisions.remaining() == (old @divisions).remaining()
  }

  words = input.words(line)
  asked = question.parse(words) else return
  match asked {
    :help => Console.print(question.help)
    :count => reply.print_count(@divisions)
    :partners(pupils) => reply.print_partners(@divisions, @divisions.class.find_pupils(pupils))
    :teams(only_possible) => reply.print_teams(@divisions, only_possible)
    :show(number) => @show(number)
    :draw => @draw()
    :swap(number, pupils) => @swap(number, pupils)
    :fix(project, pupils) => @fix(project, pupils)
    :unfix(pupil, none) => @unfix(pupil)
    :unfix(pupil, some(number)) => @follow(number, (edit session) => session.unfix(pupil))
    :best => @set_best(true)
    :best_off(none) => @set_best(false)
    :best_off(some(number)) => @follow(number, (edit session) => session.set_best(false))
  }
}

fn Session.nonzero_count(self) -> Nat {
  count = @divisions.count()
  if count.is_zero() { fail refusal.no_divisions() }
  count
}

fn Session.show(self, digits: Str) {
  spec asked = Nat.parse_decimal(digits, digits.size)
  claim succeeds == (asked is some(number) and 1 <= number.value() <= @divisions.remaining().size)
  claim before Divisions.at(_, index) {
    asked is some(number) and number.value() == index.value() + 1
  }

  reply.print_division(@divisions, @parse_index(digits))
}

// Returns the index of the remaining division that has this number.
fn Session.parse_index(self, digits: Str) -> Nat {
  count = @nonzero_count()
  number = Nat.parse_decimal(digits, digits.size) else fail refusal.bad_number(count)
  index = number.checked_sub(Nat.from_u64(1)) else fail refusal.bad_number(count)
  if index.compare(count) >= 0 { fail refusal.bad_number(count) }
  index
}

fn Session.draw(edit self) {
  // The dice choose among all the remaining divisions, and nothing else does.
  claim before Dice.below(_, limit) { limit.value() == (old @divisions).remaining().size }
  claim before Divisions.at(_, index) { last Dice.below returned thrown and thrown == index }
  claim Dice.below.calls.size <= 1

  reply.print_division(@divisions, @dice.below(@nonzero_count()))
}

// This doesn't edit the session, so it can't change a later answer.
fn Session.swap(self, digits: Str, names: [Str]) {
  claim before swapped_index(_, from, _, _) {
    Nat.parse_decimal(digits, digits.size) is some(number) and number.value() == from.value() + 1
  }

  claim before reply.print_division(_, shown) {
    last swapped_index returned found and found == shown
  }

  start = @parse_index(digits)
  pair = @divisions.class.find_pupils(names)
  index = swapped_index(@divisions, start, pair[0], pair[1]) catch e {
    fail refusal.of_swap(@divisions, e, start)
  }

  reply.print_division(@divisions, index)
}

fn Session.fix(edit self, project: Str, pupils: [Str]) {
  class = @divisions.class
  team = Team { project: class.find_project(project), members: class.find_pupils(pupils) }
  @divisions.fix(team) catch e { fail refusal.of_fix_or_unfix(@divisions.class, e) }
  reply.print_count(@divisions)
}

fn Session.unfix(edit self, name: Str) {
  pupil = @divisions.class.find_pupil(name)
  @divisions.unfix(pupil) catch e { fail refusal.of_fix_or_unfix(@divisions.class, e) }
  reply.print_count(@divisions)
}

fn Session.set_best(edit self, is_on: Bool) {
  @divisions.set_best(is_on)
  reply.print_count(@divisions)
}

// Makes a change that numbers the divisions afresh, and then says what has become of the division
// that had this number.
fn Session.follow(edit self, digits: Str, change: fn(edit Session) fails Refusal | NameError) {
  claim if succeeds { reply.print_new_number called }
  claim every reply.print_new_number(from, to) returned _ {
    Nat.parse_decimal(digits, digits.size) is some(number)
      and number.value() == from.value() + 1
      and is_followed(old @divisions, @divisions, from.value(), to)
  }

  start = @parse_index(digits)
  teams = @divisions.at(start)
  change(edit self)
  prove @divisions.has_lost_none(old @divisions)
  reply.print_new_number(start, @divisions.index_of(teams))
}

// The new index has exactly the teams that the old one had. There's none only if best is on, and
// the division is no longer among the best.
spec fn is_followed(before: Divisions, after: Divisions, from: Int, to: Nat?) -> Bool {
  division = before.remaining().get(from) else return false
  match to {
    some(index) => after.has_just(before.teams_at(from), index.value())
    none => {
      not after.lists_teams_once()
        or (after.is_best_on
          and after.eligible().has(division)
          and not after.remaining().has(division))
    }
  }
}
