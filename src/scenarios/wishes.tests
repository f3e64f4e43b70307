// The wishes that aren't used: those for closed projects, and those that --wishes leaves out.
import server/scenarios { CommandResult, run_command, write_file }
import ../main { four, printed, refused, with_tool }

// The play would have over 90 million teams.
test "a closed project doesn't make a simple class too complex" with scenarios {
  with_tool(() => {
    others = ["Art", "Bots", "Maps"]
    var file = "project Play size 10-15 teams 0\n"
    for name in others { file.add("project {name} size 3\n") }
    for id in 0..27 { file.add("pupil s{id} wants Play {others[id % 3]}\n") }
    write_file("class", file)
    expect run_command("class count 'partners s0' --memory 16M")
      == printed(["21952000 divisions", "s0: s3 s6 s9 s12 s15 s18 s21 s24"])
  })
}

const no_play = """
  project Play size 2 teams 0-0
  project Art size 1-2 teams 0-1
  project Maps size 1
  pupil Ann wants Play Art
  pupil Bo wants Play Art Maps
  """

test "a closed project has no teams, but one that may have none does" with scenarios {
  with_tool(() => {
    write_file("class", no_play)
    expect run_command("class 'teams all' count")
      == printed(["Art: Ann", "Art: Ann Bo", "Art: Bo", "Maps: Bo", "4 teams", "2 divisions"])
  })
}

test "a fix on a closed project says so, whatever else is wrong with the team" with scenarios {
  with_tool(() => {
    write_file("class", no_play + "\npupil Cy wants Maps\napart Bo Cy")
    for team in ["Ann Bo", "Ann", "Ann Cy", "Bo Cy"] {
      refusal = refused(1, "fix Play {team}: the project is closed")
      expect run_command("class count 'fix Play {team}' count")
        == CommandResult { ..refusal, stdout: "2 divisions\n" }
      expect run_command("class 'fix Art Ann' 'fix Play {team}'").stderr == refusal.stderr
    }
  })
}

test "a pupil who wants only closed projects leaves no divisions" with scenarios {
  with_tool(() => {
    play = "project Play size 1-2 teams 0\n"
    write_file(
      "class",
      play + "project Art size 1-2\npupil Ann wants Play\npupil Bo wants Play Art",
    )
    expect run_command("class count 'teams all' partners")
      == printed(["0 divisions", "Art: Bo", "1 team", "Ann: (nobody)", "Bo: (nobody)"])
    write_file("alone", play + "pupil Ann wants Play")
    expect run_command("alone count 'teams all'") == printed(["0 divisions", "0 teams"])
  })
}

test "--wishes uses each pupil's first wishes, and a closed project isn't one" with scenarios {
  with_tool(() => {
    expect run_command("six count 'teams all' --wishes 1") == printed([
      "0 divisions",
      "Robots: Ann Cy",
      "Robots: Bo Cy",
      "Garden: Di Eve",
      "3 teams",
    ])
    expect run_command("six count --wishes 2") == printed(["4 divisions"])
    for limit in ["3", "04", "9223372036854775807", "9".repeat(30)] {
      expect run_command("six count --wishes {limit}") == printed(["21 divisions"])
    }
  })
}

test "--wishes takes only a whole number of at least 1" with scenarios {
  with_tool(() => {
    for limit in [
      "0",
      "00",
      "-1",
      "+1",
      "1.5",
      "1e1",
      "two",
      "''",
      "' 1'",
      "",
      "-{"9".repeat(30)}",
    ] {
      run = run_command("four count --wishes {limit}")
      expect run.exit_code == 2 and run.stdout == "" and run.stderr.contains("--wishes")
    }
  })
}

test "the wishes that --wishes leaves out are still checked" with scenarios {
  with_tool(() => {
    for (wishes, reason) in [
      ("Robots Garden Art", "no project called Art has been listed"),
      ("Robots Garden Garden", "Garden is named twice"),
    ] {
      write_file("class", "{four}\npupil Ed wants {wishes}")
      expect run_command("class count --wishes 1") == refused(2, "class: line 8: {reason}")
    }
  })
}

test "a fix that needs a wish that was left out says so" with scenarios {
  with_tool(() => {
    for (question, reason) in [
      ("fix Garden Di Cy", "--wishes left out Cy's wish for that project"),
      ("fix Radio Finn Di", "Di didn't sign up for that project"),
      ("fix Play Ann Eve", "the project is closed"),
    ] {
      expect run_command("six '{question}' --wishes 2") == refused(1, "{question}: {reason}")
    }
  })
}
