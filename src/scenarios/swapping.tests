// Having two pupils change places.
import server/scenarios { CommandResult, run_command, write_file }
import ../main { best_of_example, needs_quotes, printed, refused, with_tool }

const division_500 = """
  Division 500 of 1050
    Robots: Bo Finn Gus
    Garden: Ann Kit
    Garden: Di Eve
    Garden: Hal Jo
    Radio: Cy Ida Lev
  """

test "a swap prints its result as show does, and a second one undoes it" with scenarios {
  with_tool(() => {
    swapped = """
      Division 795 of 1050
        Robots: Bo Finn Jo
        Garden: Ann Kit
        Garden: Di Eve
        Garden: Gus Hal
        Radio: Cy Ida Lev
      """
    expect run_command("example 'show 500' 'swap 500 Gus Jo' 'show 795' 'swap 795 Gus Jo'")
      == printed([division_500, swapped, swapped, division_500])
  })
}

test "a swap may be within one project, and takes the names in either order" with scenarios {
  with_tool(() => {
    within_garden = """
      Division 370 of 1050
        Robots: Bo Finn Gus
        Garden: Ann Jo
        Garden: Di Eve
        Garden: Hal Kit
        Radio: Cy Ida Lev
      """
    with_radio = """
      Division 362 of 1050
        Robots: Bo Finn Gus
        Garden: Ann Jo
        Garden: Cy Eve
        Garden: Hal Kit
        Radio: Di Ida Lev
      """
    script = "swap 500 Ann Hal\nswap 500 hal ANN\nswap 370 Cy Di\ncount\nshow 500\n"
    expect run_command("example", input: script)
      == printed([within_garden, within_garden, with_radio, "1050 divisions", division_500])
  })
}

test "a swap goes by the numbers after a fix, or after best" with scenarios {
  with_tool(() => {
    expect run_command("example 'fix Robots Ann Finn Jo' 'swap 6 Cy Gus' count") == printed([
      "46 divisions",
      "Division 23 of 46",
      "  Robots: Ann Finn Jo",
      "  Garden: Cy Eve",
      "  Garden: Di Kit",
      "  Garden: Gus Hal",
      "  Radio: Bo Ida Lev",
      "46 divisions",
    ])
    expect run_command("example best 'swap 1 Ann Di' 'swap 1 Di Cy'") == printed([
      best_of_example,
      "Division 42 of 78",
      "  Robots: Di Finn Gus Jo",
      "  Garden: Ann (2) Hal Kit",
      "  Garden: Cy Eve",
      "  Radio: Bo (2) Ida Lev (2)",
      "Division 4 of 78",
      "  Robots: Ann Finn Gus Jo",
      "  Garden: Cy Hal Kit",
      "  Garden: Di (2) Eve",
      "  Radio: Bo (2) Ida Lev (2)",
    ])
  })
}

test "swapping two who work alone on one project changes nothing, even if fixed" with scenarios {
  with_tool(() => {
    write_file(
      "class",
      """
        project Essay size 1
        project Film size 2 teams 0-1
        pupil Ann wants Essay Film
        pupil Bo wants Essay Film
        pupil Cy wants Essay Film
        pupil Di wants Essay
        """,
    )
    expect run_command("class 'swap 2 Ann Di' 'swap 2 Ann Bo'") == printed([
      "Division 2 of 4",
      "  Essay: Ann",
      "  Essay: Di",
      "  Film: Bo Cy",
      "Division 4 of 4",
      "  Essay: Bo",
      "  Essay: Di",
      "  Film: Ann Cy",
    ])

    fixes = "'fix Essay Ann' 'fix Essay Di'"
    expect run_command("class {fixes} 'swap 2 Ann Di'") == run_command("class {fixes} 'show 2'")
  })
}

test "a swap takes and gives numbers of any size" with scenarios {
  with_tool(() => {
    var file = List.filled_by(16, id => "project P{id + 1} size 2-3\n").join("")
    for id in 1..=16 {
      for letter in "ABCDEF".chars { file.add("pupil {letter}{id} wants P{id}\n") }
    }

    write_file("class", file)
    start = run_command("class 'show 12345678901234567890123'").stdout
    swapped = run_command("class 'swap 12345678901234567890123 A7 B7'")
    expect swapped.stdout.starts_with(
      "Division 12345678885975778827623 of 23283064365386962890625\n"
    )
    expect swapped.stdout.contains("  P7: A7 E7\n  P7: B7 F7\n  P7: C7 D7\n")
    expect swapped == run_command("class 'show 12345678885975778827623'")
    expect run_command("class 'swap 12345678885975778827623 A7 B7'").stdout == start
  })
}

test "a swap makes no difference to later answers, or to seeded draws" with scenarios {
  with_tool(() => {
    later = "draw draw count teams 'fix Robots Ann Finn Jo' draw --seed 7"
    expect run_command("example 'swap 500 Gus Jo' {later}").stdout
      == run_command("example 'show 795' {later}").stdout
  })
}

const then_swap = "and then swap in the division that it names"

test "a swap that's refused gives the reason, whichever name is first" with scenarios {
  with_tool(() => {
    fixed = "Jo is in a fixed team"
    for (setup, number, names, reason) in [
      ("'show 500'", "500", ("Bo", "Gus"), "they're already in the same team"),
      ("'fix Robots Ann Finn Jo'", "47", ("Cy", "Gus"), "the divisions are numbered from 1 to 46"),
      ("best", "79", ("Ann", "Di"), "the divisions are numbered from 1 to 78"),
      ("count", "0", ("Gus", "Ed"), "the divisions are numbered from 1 to 1050"),
      ("count", "one", ("Gus", "Jo"), "the divisions are numbered from 1 to 1050"),
      ("count --wishes 1", "1", ("Gus", "Jo"), "the class has no divisions"),
      ("count", "500", ("Gus", "Ed"), "no pupil called Ed has been listed"),
      ("count", "500", ("Gus", "Gus"), "Gus is named twice"),
      ("count", "500", ("Kit", "Ida"), "Ida didn't sign up for Garden"),
      ("count", "500", ("Ann", "Gus"), "Ann and Bo must be kept apart"),
      ("count", "500", ("Di", "Hal"), "Eve and Hal must be kept apart"),
      ("'fix Robots Ann Finn Jo'", "06", ("jo", "Gus"), "{fixed}. Ask `unfix Jo 6`, {then_swap}"),
      ("'fix Robots Ann Finn Jo'", "6", ("Jo", "Gus"), "{fixed}. Ask `unfix Jo 6`, {then_swap}"),
      (
        "'fix Robots Ann Finn Jo' best",
        "1",
        ("Jo", "Gus"),
        "{fixed}. Ask `best off 1`, {then_swap}",
      ),
      (
        "'fix Robots Ann Finn Jo' 'fix Garden Eve Gus'",
        "1",
        ("Jo", "Gus"),
        "Gus is in a fixed team. Ask `unfix Gus 1`, {then_swap}",
      ),
    ] {
      stdout = run_command("example {setup}").stdout
      for (one, other) in [names, (names.1, names.0)] {
        question = "swap {number} {one} {other}"
        expect run_command("example {setup} '{question}' count")
          == CommandResult { ..refused(1, "{question}: {reason}"), stdout }
      }
    }
  })
}

test "a swap needs a number and exactly two names" with scenarios {
  with_tool(() => {
    for question in ["swap", "swap 1 Ann", "swap Ann Bo", "swap 1 Ann Bo Cy"] {
      expect run_command("four '{question}'")
        == refused(1, "{question}: expected `swap NUMBER PUPIL PUPIL`. {needs_quotes}")
    }
  })
}

test "a swap can't leave the best divisions, or use a wish that was left out" with scenarios {
  with_tool(() => {
    write_file(
      "class",
      """
        project Art size 1 teams 1
        project Band size 1 teams 1
        pupil Ann wants Art Band
        pupil Bo wants Band Art
        """,
    )
    expect run_command("class best 'swap 1 Ann Bo'") == CommandResult {
      ..refused(
        1,
        "swap 1 Ann Bo: the result isn't one of the best divisions, "
          + "so it has no number while best is on. Ask `best off 1`, {then_swap}",
      ),
      stdout: "1 division\n  wish 1: 2 pupils\n",
    }

    expect run_command("class best 'best off' 'swap 1 Ann Bo'").stdout
      .ends_with("Division 2 of 2\n  Art: Bo\n  Band: Ann\n")
    expect run_command("class 'swap 1 Ann Bo' --wishes 1")
      == refused(1, "swap 1 Ann Bo: --wishes left out Bo's wish for Art")
  })
}
