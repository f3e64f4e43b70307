// Words and prints the answers, once the session has accepted a question.
import big { Nat }
import ./class { Class, PupilId }
import ./divisions { Divisions, number_of }
import ./rules { Team }

pub fn print_count(divisions: Divisions) {
  Console.print(counted(divisions.count(), "division"))
  for position, pupils in divisions.best_grants {
    if pupils > 0 {
      Console.print("  wish {position + 1}: {counted(pupils, "pupil")}")
    }
  }
}

// With no pupils named, it prints everyone's partners.
pub fn print_partners(divisions: Divisions, named: [PupilId]) {
  class = divisions.class
  everyone = List.filled_by(class.pupils.size, id => u32(id))
  pupils = if named.is_empty() { everyone[..] } else { named }
  are_partners = divisions.partners()
  for pupil in pupils {
    partners = everyone.filter(other => are_partners[pupil][other])
    names = partners.map(other => class.pupil_name(other)).join(" ")
    Console.print(
      "{class.pupil_name(pupil)}: {if partners.is_empty() { "(nobody)" } else { names }}"
    )
  }
}

pub fn print_teams(divisions: Divisions, only_possible: Bool) {
  var count = 0
  divisions.each_team(only_possible, team => {
    Console.print(describe(divisions.class, team, marks_wishes: false))
    count += 1
  })

  Console.print(counted(count, "team"))
}

pub fn print_division(divisions: Divisions, index: Nat) {
  teams = divisions.at(index)
  Console.print("Division {number_of(index)} of {divisions.count()}")
  for team in teams {
    Console.print("  {describe(divisions.class, team, marks_wishes: divisions.is_best_on)}")
  }
}

pub fn print_new_number(from: Nat, to: Nat?) {
  if to is some(index) {
    Console.print("Division {number_of(from)} is now Division {number_of(index)}")
  } else {
    Console.print("Division {number_of(from)} is no longer among the best")
  }
}

fn describe(class: Class, team: Team, marks_wishes: Bool) -> Text {
  var line = "{class.projects[team.project].name}:"
  for member in team.members {
    line.add(" {class.pupil_name(member)}")
    if not marks_wishes { continue }
    wish = class.pupils[member].wish_number(team.project)
    if wish > 1 { line.add(" ({wish})") }
  }

  line
}

// Int's `with_noun` won't do, since it adds commas, and a count of divisions is a Nat.
fn counted<T: Shown>(count: T, noun: Str) -> Text {
  var text = "{count} {noun}"
  if not text.starts_with("1 ") { text.push('s') }
  text
}

expect counted(0, "team") == "0 teams" and counted(1001, "team") == "1001 teams"
expect counted(Nat.from_u64(1), "division") == "1 division"
