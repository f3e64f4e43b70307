// Counting, showing and drawing the divisions, and listing their teams and partners.
import server/scenarios { run_command, write_file }
import ../helpers { one_project }
import ../main { printed, refused, with_tool }

test "a class with no divisions has a count, but nothing to draw" with scenarios {
  with_tool(() => {
    expect run_command("odd count") == printed(["0 divisions"])
    expect run_command("odd draw") == refused(1, "draw: the class has no divisions")
  })
}

test "a total of teams is in plain digits, as a count is" with scenarios {
  with_tool(() => {
    write_file("fourteen", one_project(14, "size 4"))
    expect run_command("fourteen 'teams all'").stdout.lines().last() == "1001 teams"
    write_file("sixteen", one_project(16, "size 4"))
    expect run_command("sixteen teams count").stdout.lines().last_items(2)
      == ["1820 teams", "2627625 divisions"]
  })
}

// Cy and Di are an allowed team, but they would leave Ann with Bo.
test "partners and teams go by whole divisions" with scenarios {
  with_tool(() => {
    expect run_command("four partners")
      == printed(["Ann: Cy Di", "Bo: Cy Di", "Cy: Ann Bo", "Di: Ann Bo"])
    expect run_command("four 'fix Robots Bo Di' 'partners Cy' teams") == printed([
      "2 divisions",
      "Cy: Ann",
      "Robots: Ann Cy",
      "Robots: Bo Di",
      "Garden: Ann Cy",
      "3 teams",
    ])
    expect run_command("four 'teams all'").stdout
      .ends_with("Robots: Cy Di\nGarden: Ann Cy\n6 teams\n")

    expect run_command("odd 'partners s0' teams") == printed(["s0: (nobody)", "0 teams"])
  })
}

test "show takes the numbers from 1 up to the count" with scenarios {
  with_tool(() => {
    expect run_command("four 'show 1'")
      == printed(["Division 1 of 3", "  Robots: Ann Cy", "  Robots: Bo Di"])
    expect run_command("four 'show 2'")
      == printed(["Division 2 of 3", "  Robots: Bo Di", "  Garden: Ann Cy"])
    expect run_command("four 'show 3'")
      == printed(["Division 3 of 3", "  Robots: Ann Di", "  Robots: Bo Cy"])
    for number in ["0", "4", "-1", "one", "18446744073709551617"] {
      expect run_command("four", input: "show {number}")
        == refused(1, "show {number}: the divisions are numbered from 1 to 3")
    }
  })
}

test "a draw is the division that has its number, and a seed repeats it" with scenarios {
  with_tool(() => {
    drawn = run_command("four draw")
    expect run_command("four", input: "show {drawn.stdout.words().list()[1]}") == drawn

    draws = "draw\n".repeat(40)
    seeded = run_command("four --seed 7", input: draws)
    expect [1, 2, 3].all(number => seeded.stdout.contains("Division {number} of 3"))
    expect run_command("four --seed 7", input: draws) == seeded
    expect run_command("four --seed 8", input: draws) != seeded
  })
}

test "a seed goes on giving the same draws, also after fix and best" with scenarios {
  with_tool(() => {
    expect run_command("example draw 'fix Robots Ann Finn Jo' draw best draw --seed 1") == printed([
      "Division 589 of 1050",
      "  Robots: Bo Finn Jo",
      "  Garden: Ann Eve",
      "  Garden: Cy Gus",
      "  Garden: Hal Kit",
      "  Radio: Di Ida Lev",
      "46 divisions",
      "Division 21 of 46",
      "  Robots: Ann Finn Jo",
      "  Garden: Cy Eve",
      "  Garden: Di Gus Hal",
      "  Radio: Bo Ida Kit Lev",
      "18 divisions",
      "  wish 1: 8 pupils",
      "  wish 2: 4 pupils",
      "Division 8 of 18",
      "  Robots: Ann Finn Jo",
      "  Garden: Cy Eve",
      "  Garden: Di (2) Kit",
      "  Garden: Gus (2) Hal",
      "  Radio: Bo (2) Ida Lev (2)",
    ])
  })
}

test "without a seed, each run draws afresh" with scenarios {
  with_tool(() => {
    draws = "draw\n".repeat(40)
    first = run_command("four", input: draws)
    expect first.exit_code == 0 and run_command("four", input: draws).stdout != first.stdout
  })
}
