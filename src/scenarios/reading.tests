// Reading the class file, and matching its names.
import server/scenarios { run_command, write_file }
import ../main { four, printed, refused, with_tool }

test "a class file that's missing or wrong is refused" with scenarios {
  with_tool(() => {
    expect run_command("x") == refused(2, "\"x\": no such file or folder")
    write_file("typo", "\npupl Ann")
    expect run_command("typo")
      == refused(2, "typo: line 2: a line begins with project, pupil or apart")
  })
}

test "a name has to be listed before a line uses it" with scenarios {
  with_tool(() => {
    write_file(
      "class",
      """
        project Art size 1-2

        # Bo is listed too late.
        pupil Ann wants Art
        apart Ann Bo
        pupil Bo wants Art
        """,
    )
    expect run_command("class count")
      == refused(2, "class: line 5: no pupil called Bo has been listed")
  })
}

test "a file and questions from Windows are read, with names in any case" with scenarios {
  with_tool(() => {
    file = """
      \u{feff}# Spring term
      project C# size 2 teams 0-1  # The # in its name isn't a comment.
      project Art size 1

      pupil Ann wants c# ART
      pupil Bo wants Art C#
      pupil Zoë wants C# Art
      apart ann BO
      """
    write_file("class", "{file}\n".replace("\n", "\r\n"))
    script = "count  # How many?\r\n\r\nteams\r\nfix c# zoe\u{308} bo\r\npartners ZOË ann\r\n"
    expect run_command("class", input: script) == printed([
      "3 divisions",
      "C#: Ann Zoë",
      "C#: Bo Zoë",
      "Art: Ann",
      "Art: Bo",
      "Art: Zoë",
      "5 teams",
      "1 division",
      "Zoë: Bo",
      "Ann: (nobody)",
    ])
  })
}

test "a huge least number of teams leaves no divisions" with scenarios {
  with_tool(() => {
    write_file("class", "project P size 1 teams 999999999999999\npupil Ann wants P\n")
    expect run_command("class count 'teams all' best")
      == printed(["0 divisions", "P: Ann", "1 team", "0 divisions"])
  })
}

test "a name that's pasted with a zero-width space isn't a second pupil" with scenarios {
  with_tool(() => {
    write_file("class", "project P size 1-2\npupil Ann wants P\npupil Ann\u{200b} wants P\n")
    expect run_command("class count") == refused(2, "class: line 3: Ann\u{200b} is named twice")
  })
}

test "a name is found with or without such marks, and prints as it was listed" with scenarios {
  with_tool(() => {
    write_file(
      "class",
      """
        project Play size 1-2
        pupil Ann\u{200b} wants Play
        pupil Bo wants Pl\u{ad}ay
        pupil Cy wants Play
        apart Ann Bo
        """,
    )
    expect run_command("class count 'partners Ann \u{2060}Cy'")
      == printed(["3 divisions", "Ann\u{200b}: Cy", "Cy: Ann\u{200b} Bo"])
  })
}

test "a name that has nothing but such marks can't be listed" with scenarios {
  with_tool(() => {
    for line in ["pupil \u{200b} wants Robots", "project \u{ad}\u{feff} size 1"] {
      write_file("class", "{four}\n{line}")
      expect run_command("class count")
        == refused(2, "class: line 8: a name has only invisible characters")
    }
  })
}
