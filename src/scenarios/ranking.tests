// Keeping only the best divisions.
import server/scenarios { CommandResult, becomes_true, run_command, start_command, write_file }
import ../helpers { two_ways_each }
import ../main { best_of_example, printed, refused, with_tool }

test "the teacher can overrule the best, and turn it off and on" with scenarios {
  with_tool(() => {
    script = [
      "count",
      "best",
      "partners Gus Lev",
      "fix Garden Ann Di Gus",
      "partners Gus Lev",
      "best off",
      "unfix Di",
      "best",
      "best",
    ]
    expect run_command("example", input: script.join("\n")) == printed([
      "1050 divisions",
      best_of_example,
      "Gus: Ann Bo Cy Di Eve Finn Hal Jo Kit",
      "Lev: Bo Ida",
      "2 divisions",
      "  wish 1: 8 pupils",
      "  wish 2: 4 pupils",
      "Gus: Ann Di",
      "Lev: Ida",
      "5 divisions",
      "1050 divisions",
      best_of_example,
      best_of_example,
    ])
  })
}

const chain = """
  project Art size 1 teams 1
  project Band size 1 teams 1
  project Chess size 1 teams 1
  project Drama size 1 teams 1
  project Essay size 2
  pupil Ann wants Art Band
  pupil Bo wants Band Chess
  pupil Cy wants Chess Drama
  pupil Di wants Art Essay Drama
  """

test "three second wishes beat one third, and only a best division has marks" with scenarios {
  with_tool(() => {
    write_file("chain", chain)
    expect run_command(
      "chain count best 'show 1' teams 'teams all' 'fix Drama Di' draw 'best off' 'show 1'"
    )
      == printed([
        "2 divisions",
        "1 division",
        "  wish 1: 1 pupil",
        "  wish 2: 3 pupils",
        "Division 1 of 1",
        "  Art: Di",
        "  Band: Ann (2)",
        "  Chess: Bo (2)",
        "  Drama: Cy (2)",
        "Art: Di",
        "Band: Ann",
        "Chess: Bo",
        "Drama: Cy",
        "4 teams",
        "Art: Ann",
        "Art: Di",
        "Band: Ann",
        "Band: Bo",
        "Chess: Bo",
        "Chess: Cy",
        "Drama: Cy",
        "Drama: Di",
        "8 teams",
        "1 division",
        "  wish 1: 3 pupils",
        "  wish 3: 1 pupil",
        "Division 1 of 1",
        "  Art: Ann",
        "  Band: Bo",
        "  Chess: Cy",
        "  Drama: Di (3)",
        "1 division",
        "Division 1 of 1",
        "  Art: Ann",
        "  Band: Bo",
        "  Chess: Cy",
        "  Drama: Di",
      ])
  })
}

test "a closed project takes no rank, and the best are chosen afresh" with scenarios {
  with_tool(() => {
    script = [
      "count", "fix Radio Bo Finn", "best", "show 1", "unfix Finn", "teams", "fix Radio Eve Finn",
      "partners Di",
    ]
    expect run_command("six", input: script.join("\n")) == printed([
      "21 divisions",
      "3 divisions",
      "1 division",
      "  wish 1: 5 pupils",
      "  wish 3: 1 pupil",
      "Division 1 of 1",
      "  Robots: Ann Cy",
      "  Garden: Di Eve",
      "  Radio: Bo (3) Finn",
      "2 divisions",
      "  wish 1: 4 pupils",
      "  wish 2: 2 pupils",
      "Robots: Ann Cy Finn",
      "Robots: Bo Cy Finn",
      "Garden: Ann Di Eve",
      "Garden: Bo Di Eve",
      "4 teams",
      "2 divisions",
      "  wish 1: 4 pupils",
      "  wish 2: 1 pupil",
      "  wish 3: 1 pupil",
      "Di: Ann Bo",
    ])
  })
}

test "best goes by the wishes in use" with scenarios {
  with_tool(() => {
    run = run_command("six count 'teams all' best 'fix Garden Di Cy' --wishes 2")
    expect run.exit_code == 1 and run.stderr.contains("--wishes")
    expect run.stdout.starts_with("4 divisions\n")
    expect run.stdout.ends_with(
      "Radio: Cy Finn\n24 teams\n2 divisions\n  wish 1: 4 pupils\n  wish 2: 2 pupils\n"
    )
  })
}

test "with no divisions, best lists no wishes and isn't an error" with scenarios {
  with_tool(() => {
    expect run_command("six count best 'partners Ann' 'best off' best draw --wishes 1")
      == CommandResult {
        ..refused(1, "draw: the class has no divisions"),
        stdout: "0 divisions\n0 divisions\nAnn: (nobody)\n0 divisions\n0 divisions\n",
      }

    write_file("alone", "project Play size 1 teams 0\npupil Ann wants Play")
    expect run_command("alone best count") == printed(["0 divisions", "0 divisions"])
  })
}

test "a question that's refused leaves best on, and the same divisions" with scenarios {
  with_tool(() => {
    process = start_command("four", has_terminal: true)
    process.type_text("best\nfix Robots Cy Di\nbest on\nshow 2\n")
    expect becomes_true(1s, () => process.terminal_output().contains("Division 2 of 2"))
  })
}

test "a draw reaches each best division, and no other" with scenarios {
  with_tool(() => {
    drawn = run_command("four --seed 7", input: "best\n" + "draw\n".repeat(40)).stdout
    expect drawn.count("Division 1 of 2") + drawn.count("Division 2 of 2") == 40
    expect drawn.contains("Ann Cy") and drawn.contains("Ann Di") and not drawn.contains("Garden")
  })
}

test "the example in README.md goes from a class through best to a draw" with scenarios {
  with_tool(() => {
    expect run_command("example count best draw --seed 1") == printed([
      "1050 divisions",
      best_of_example,
      "Division 70 of 78",
      "  Robots: Bo Di Finn Jo",
      "  Garden: Ann (2) Cy",
      "  Garden: Eve Gus (2)",
      "  Garden: Hal Kit",
      "  Radio: Ida Lev (2)",
    ])
  })
}

test "a number of pupils is in plain digits too" with scenarios {
  with_tool(() => {
    write_file("school", two_ways_each(1000))
    expect run_command("school best") == printed(["1 division", "  wish 1: 1000 pupils"])
  })
}
