// Following a division to its new number, through `unfix` or `best off`.
import server/scenarios { CommandResult, run_command, write_file }
import ../helpers { two_ways_each }
import ../main { best_of_example, printed, refused, with_tool }

test "unfix says what a division's number has become, and a refused swap says to ask it"
    with scenarios {
  with_tool(() => {
    fix = "fix Robots Ann Finn Jo"
    run = run_command(
      "example '{fix}' 'show 1' 'unfix Jo 1' 'swap 75 Jo Gus' '{fix}' 'swap 1 Jo Gus'"
    )
    expect run.exit_code == 1 and run.stderr.contains("`unfix Jo 1`")
    expect run.stdout.lines() == [
      "46 divisions",
      "Division 1 of 46",
      "  Robots: Ann Finn Jo",
      "  Garden: Di Hal Kit",
      "  Garden: Eve Gus",
      "  Radio: Bo Cy Ida Lev",
      "1050 divisions",
      "Division 1 is now Division 75",
      "Division 1 of 1050",
      "  Robots: Ann Finn Gus",
      "  Garden: Di Hal Kit",
      "  Garden: Eve Jo",
      "  Radio: Bo Cy Ida Lev",
      "46 divisions",
    ]
  })
}

test "best off does the same, even if the number is unchanged" with scenarios {
  with_tool(() => {
    script = "best\nshow 37\nbest off 37\nswap 284 Bo Di\nbest off 284\nbest\nswap 37 Bo Di\n"
    run = run_command("example", input: script)
    expect run.exit_code == 1 and run.stderr.contains("`best off 37`")
    expect run.stdout
      == printed([
        best_of_example,
        "Division 37 of 78",
        "  Robots: Di Finn Gus Jo",
        "  Garden: Ann (2) Eve",
        "  Garden: Cy Hal Kit",
        "  Radio: Bo (2) Ida Lev (2)",
        "1050 divisions",
        "Division 37 is now Division 284",
        "Division 226 of 1050",
        "  Robots: Bo Finn Gus Jo",
        "  Garden: Ann Eve",
        "  Garden: Cy Hal Kit",
        "  Radio: Di Ida Lev",
        "1050 divisions",
        "Division 284 is now Division 284",
        best_of_example,
      ]).stdout
  })
}

test "while best is on, an unfix may leave the division beaten" with scenarios {
  with_tool(() => {
    answers = printed([
      best_of_example,
      "13 divisions\n  wish 1: 9 pupils\n  wish 2: 3 pupils",
      best_of_example,
      "Division 3 is now Division 16",
      "2 divisions\n  wish 1: 8 pupils\n  wish 2: 4 pupils",
      best_of_example,
      "Division 1 is no longer among the best",
    ])
    questions = "best 'fix Garden Cy Eve' 'unfix Eve 3' 'fix Garden Ann Di Gus' 'unfix Di 1'"
    expect run_command("example {questions} 'best off 79'") == CommandResult {
      ..refused(1, "best off 79: the divisions are numbered from 1 to 78"),
      stdout: answers.stdout,
    }
  })
}

test "a bad number is refused as show refuses it, ahead of any other reason" with scenarios {
  with_tool(() => {
    for question in ["unfix Ann", "unfix Bo", "unfix Ed", "best off"] {
      for number in ["0", "3", "-1", "one", "18446744073709551617"] {
        expect run_command("four 'fix Robots Bo Di' '{question} {number}'") == CommandResult {
          ..refused(1, "{question} {number}: the divisions are numbered from 1 to 2"),
          stdout: "2 divisions\n",
        }
      }

      expect run_command("odd '{question} 1'")
        == refused(1, "{question} 1: the class has no divisions")
    }

    expect run_command("four 'unfix Ann 1'") == refused(1, "unfix Ann 1: Ann isn't in a fixed team")
    expect run_command("four 'unfix Ed 1'")
      == refused(1, "unfix Ed 1: no pupil called Ed has been listed")
  })
}

test "a division is followed whatever the size of its number" with scenarios {
  with_tool(() => {
    // A pupil's project is one bit of the index, and the first pupil's is the highest.
    write_file("class", two_ways_each(70))
    expect run_command("class 'fix Music s0' 'unfix s0 0100000000000000000000'").stdout
      .ends_with("Division 100000000000000000000 is now Division 690295810358705651712\n")
  })
}
