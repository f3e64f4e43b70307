// Answers the teacher's questions, a line at a time.
import big { Nat }
import ./class { NameError, PupilId }
import ./dice { Dice }
import ./divisions { Divisions, number_of }
import ./question
import ./refusal { Refusal }
import ./rules { Team }
import ./swap { swapped_index }
import ./input

pub type Session { divisions: Divisions, dice: Dice }

pub fn Session.new(take divisions: Divisions, dice: Dice) -> Session { Session { divisions, dice } }

// A question that's refused prints nothing and changes nothing.
pub fn Session.answer(edit self, line: Str) {
  claim if fails { Console.print never called }
  claim if fails {
    @divisions.fixed == old @divisions.fixed
      and @divisions.is_best_on == old @divisions.is_best_on
      and @divisions.remaining() == (old @divisions).remaining()
  }

  words = input.words(line)
  asked = question.parse(words) else return
  match asked {
    :help => Console.print(question.help)
    :count => @print_count()
    :partners(pupils) => @print_partners(pupils)
    :teams(only_possible) => @print_teams(only_possible)
    :show(number) => @show(number)
    :draw => @draw()
    :swap(number, pupils) => @swap(number, pupils)
    :fix(project, pupils) => @fix(project, pupils)
    :unfix(pupil, none) => @unfix(pupil)
    :unfix(pupil, some(number)) => @follow(number, (edit session) => session.unfix(pupil))
    :best => @set_best(true)
    :best_off(none) => @set_best(false)
    :best_off(some(number)) => @follow(number, (edit session) => session.set_best(false))
  }
}

fn Session.print_count(self) {
  count = @divisions.count()
  Console.print(if count == Nat.from_u64(1) { "1 division" } else { "{count} divisions" })
  for position, pupils in @divisions.best_grants {
    if pupils == 0 { continue }
    Console.print("  wish {position + 1}: {pupils} {if pupils == 1 { "pupil" } else { "pupils" }}")
  }
}

fn Session.print_partners(self, names: [Str]) {
  everyone = List.filled_by(@divisions.class.pupils.size, id => u32(id))
  named = @divisions.class.find_pupils(names)
  pupils = if named.is_empty() { everyone[..] } else { named[..] }
  are_partners = @divisions.partners()
  for pupil in pupils {
    partners = everyone.filter(other => are_partners[pupil][other])
    Console.print(
      "{@name(pupil)}: {if partners.is_empty() { "(nobody)" } else { @names(partners) }}"
    )
  }
}

fn Session.print_teams(self, only_possible: Bool) {
  var count = 0
  @divisions.each_team(only_possible, team => {
    Console.print(@describe(team, marks_wishes: false))
    count += 1
  })

  Console.print(if count == 1 { "1 team" } else { "{count} teams" })
}

fn Session.nonzero_count(self) -> Nat {
  count = @divisions.count()
  if count.is_zero() { fail refusal.no_divisions() }
  count
}

fn Session.show(self, digits: Str) {
  spec asked = Nat.parse_decimal(digits, digits.size)
  claim succeeds == (asked is some(number) and 1 <= number.value() <= @divisions.remaining().size)
  claim before Divisions.at(_, index) {
    asked is some(number) and number.value() == index.value() + 1
  }

  @print_division(@parse_index(digits))
}

// Returns the index of the remaining division that has this number.
fn Session.parse_index(self, digits: Str) -> Nat {
  count = @nonzero_count()
  number = Nat.parse_decimal(digits, digits.size) else fail refusal.bad_number(count)
  index = number.checked_sub(Nat.from_u64(1)) else fail refusal.bad_number(count)
  if index.compare(count) >= 0 { fail refusal.bad_number(count) }
  index
}

fn Session.draw(edit self) {
  // The dice choose among all the remaining divisions, and nothing else does.
  claim before Dice.below(_, limit) { limit.value() == (old @divisions).remaining().size }
  claim before Divisions.at(_, index) { last Dice.below returned thrown and thrown == index }
  claim Dice.below.calls.size <= 1

  @print_division(@dice.below(@nonzero_count()))
}

// This doesn't edit the session, so it can't change a later answer.
fn Session.swap(self, digits: Str, names: [Str]) {
  claim before swapped_index(_, from, _, _) {
    Nat.parse_decimal(digits, digits.size) is some(number) and number.value() == from.value() + 1
  }

  claim before Session.print_division(_, shown) {
    last swapped_index returned found and found == shown
  }

  start = @parse_index(digits)
  pair = @divisions.class.find_pupils(names)
  index = swapped_index(@divisions, start, pair[0], pair[1]) catch e {
    fail refusal.of_swap(@divisions, e, start)
  }

  @print_division(index)
}

fn Session.print_division(self, index: Nat) {
  teams = @divisions.at(index)
  Console.print("Division {number_of(index)} of {@divisions.count()}")
  for team in teams {
    Console.print("  {@describe(team, marks_wishes: @divisions.is_best_on)}")
  }
}

fn Session.fix(edit self, project: Str, pupils: [Str]) {
  class = @divisions.class
  team = Team { project: class.find_project(project), members: class.find_pupils(pupils) }
  @divisions.fix(team) catch e { fail refusal.of_fix_or_unfix(@divisions.class, e) }
  @print_count()
}

fn Session.unfix(edit self, name: Str) {
  pupil = @divisions.class.find_pupil(name)
  @divisions.unfix(pupil) catch e { fail refusal.of_fix_or_unfix(@divisions.class, e) }
  @print_count()
}

fn Session.set_best(edit self, is_on: Bool) {
  @divisions.set_best(is_on)
  @print_count()
}

// Makes a change that numbers the divisions afresh, and then says what has become of the division
// that had this number.
fn Session.follow(edit self, digits: Str, change: fn(edit Session) fails Refusal | NameError) {
  claim if succeeds { print_new_number called }
  claim every print_new_number(from, to) returned _ {
    Nat.parse_decimal(digits, digits.size) is some(number)
      and number.value() == from.value() + 1
      and is_followed(old @divisions, @divisions, from.value(), to)
  }

  start = @parse_index(digits)
  teams = @divisions.at(start)
  change(edit self)
  prove @divisions.has_lost_none(old @divisions)
  print_new_number(start, @divisions.index_of(teams))
}

// The new index has exactly the teams that the old one had. There's none only if best is on, and
// the division is no longer among the best.
spec fn is_followed(before: Divisions, after: Divisions, from: Int, to: Nat?) -> Bool {
  division = before.remaining().get(from) else return false
  match to {
    some(index) => after.has_just(before.teams_at(from), index.value())
    none => {
      not after.lists_teams_once()
        or (after.is_best_on
          and after.eligible().has(division)
          and not after.remaining().has(division))
    }
  }
}

fn print_new_number(from: Nat, to: Nat?) {
  if to is some(index) {
    Console.print("Division {number_of(from)} is now Division {number_of(index)}")
  } else {
    Console.print("Division {number_of(from)} is no longer among the best")
  }
}

fn Session.describe(self, team: Team, marks_wishes: Bool) -> Text {
  class = @divisions.class
  var line = "{class.projects[team.project].name}:"
  for member in team.members {
    line.add(" {@name(member)}")
    if not marks_wishes { continue }
    wish = class.pupils[member].wish_number(team.project)
    if wish > 1 { line.add(" ({wish})") }
  }

  line
}

fn Session.names(self, pupils: [PupilId]) -> Text { pupils.map(pupil => @name(pupil)).join(" ") }

fn Session.name(self, pupil: PupilId) -> Str { @divisions.class.pupils[pupil].name }
