// Fixing a team, and releasing it.
import server/scenarios { CommandResult, run_command }
import ../main { printed, refused, with_tool }

test "the teacher can fix a team and ask again" with scenarios {
  with_tool(() => {
    expect run_command("four 'fix garden cy ann' draw 'unfix Cy'") == printed([
      "1 division",
      "Division 1 of 1",
      "  Robots: Bo Di",
      "  Garden: Ann Cy",
      "3 divisions",
    ])
  })
}

test "a team that can't be fixed is refused, with the reason" with scenarios {
  with_tool(() => {
    for (question, reason) in [
      ("fix Art Ann Cy", "no project called Art has been listed"),
      ("fix Robots Ann Ed", "no pupil called Ed has been listed"),
      ("fix Robots Ann Ann", "Ann is named twice"),
      ("fix Robots Ann", "the project doesn't allow a team of that size"),
      ("fix Garden Ann Di", "Di didn't sign up for that project"),
      ("fix Robots Ann Bo", "Ann and Bo must be kept apart"),
      ("fix Robots Cy Di", "no remaining division has that team"),
      ("unfix Ann", "Ann isn't in a fixed team"),
    ] {
      expect run_command("four", input: question) == refused(1, "{question}: {reason}")
    }

    expect run_command("four 'fix Robots Ann Cy' 'fix Robots Bo Cy'").stderr
      == "teams: fix Robots Bo Cy: Cy is already in a fixed team\n"
  })
}

test "a team can't be fixed if no division has both it and a fixed one" with scenarios {
  with_tool(() => {
    expect run_command("example 'fix Robots Ann Finn Jo' 'fix Radio Cy Ida' count")
      == CommandResult {
        ..refused(1, "fix Radio Cy Ida: no remaining division has that team"),
        stdout: "46 divisions\n",
      }
  })
}
