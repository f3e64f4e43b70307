// How questions are given, and what happens to one that isn't understood.
import server/scenarios { CommandResult, becomes_true, run_command, start_command, write_file }
import ../helpers { line_endings }
import ../main { four, needs_quotes, printed, refused, with_tool }

test "questions come from the command line, or else from standard input" with scenarios {
  with_tool(() => {
    expect run_command("four count", input: "help") == printed(["3 divisions"])
    expect run_command("four", input: "count\n\n# Again\ncount")
      == printed(["3 divisions", "3 divisions"])
  })
}

test "a comment doesn't hide the pair or the question on the next line" with scenarios {
  with_tool(() => {
    write_file("pasted", four.replace("apart", "# They argue.\u{2028}apart"))
    expect run_command("pasted 'partners Ann'") == printed(["Ann: Cy Di"])
    expect run_command("four '# They asked.\nfix Garden Ann Cy' count")
      == printed(["1 division", "1 division"])
  })
}

test "each line is a question, whatever comment and line ending it has" with scenarios {
  with_tool(() => {
    answers = printed(["3 divisions", "1 division", "3 divisions"])
    for comment in ["", " # unfix Bo"] {
      for ending in line_endings {
        script = ["count", "fix Garden Ann Cy", "unfix Cy", ""].join(comment + ending)
        expect run_command("four", input: script) == answers
        expect run_command("four '{script}'") == answers
      }
    }
  })
}

test "a script stops at a question that's refused" with scenarios {
  with_tool(() => {
    reason = "cuont: that isn't a question, and help lists those that are"
    expect run_command("four cuont count") == refused(1, "{reason}. {needs_quotes}")
    expect run_command("four", input: "cuont\ncount\n") == refused(1, reason)
  })
}

test "someone at a terminal can go on after a question that's refused" with scenarios {
  with_tool(() => {
    process = start_command("four", has_terminal: true)
    process.type_text("cuont\ncount\n")
    expect becomes_true(1s, () => process.terminal_output().contains("3 divisions"))
  })
}

test "a refusal quotes just the start of a long question or name" with scenarios {
  with_tool(() => {
    expect run_command("four", input: "unfix {"x".repeat(5000)}") == refused(
      1,
      "unfix {"x".repeat(194)}...: no pupil called {"x".repeat(200)}... has been listed",
    )
  })
}

const questions_help = """
  count                    how many divisions remain
  partners [PUPIL...]      who can still work with each pupil, or with these
  teams                    the teams that are in a remaining division
  teams all                every allowed team, even one that's in no division
  show NUMBER              the division with this number, from 1 up to the count
  draw                     one of the remaining divisions, each as likely as any other
  swap NUMBER PUPIL PUPIL  the division with this number, as it would be if these two changed places
  fix PROJECT PUPIL...     keep only the divisions that have this team, and number them afresh
  unfix PUPIL              release the fixed team that this pupil is in
  unfix PUPIL NUMBER       the same, and say the new number of the division that had this one
  best                     keep only the divisions that meet the pupils' wishes best
  best off                 go back to all the divisions that have the fixed teams
  best off NUMBER          the same, and say the new number of the division that had this one
  help                     this list

  On the command line, a question of several words needs quotes, as in 'show 5'.
  To use only each pupil's first N wishes, start the program with --wishes N.
  """

test "help lists every question, and --help has some of them and the options" with scenarios {
  with_tool(() => {
    expect run_command("four help") == printed([questions_help])
    usage = run_command("--help").stdout
    expect usage.contains("such as best, 'swap 1 Ann Bo' or help") and usage.contains("--wishes N")
  })
}

test "show without its quotes is refused with its form, and a word about quotes" with scenarios {
  with_tool(() => {
    expect run_command("example count show 5") == CommandResult {
      ..refused(1, "show: expected `show NUMBER`. {needs_quotes}"),
      stdout: "1050 divisions\n",
    }

    expect run_command("example", input: "show") == refused(1, "show: expected `show NUMBER`")
    expect run_command("example", input: "count\nunfix\ncount\n") == CommandResult {
      ..refused(1, "unfix: expected `unfix PUPIL` or `unfix PUPIL NUMBER`"),
      stdout: "1050 divisions\n",
    }
  })
}

test "any question of several words that isn't quoted gets the hint" with scenarios {
  question = each(
    "partners Ann",
    "teams all",
    "show 1",
    "swap 1 Ann Di",
    "fix Robots Ann Cy",
    "unfix Ann",
    "unfix Ann 1",
    "best off",
    "best off 1",
  )

  with_tool(() => {
    // Each word is then a question, as it is on a line of its own.
    piped = run_command("four", input: question.replace(" ", "\n"))
    expect piped.exit_code == 1 and not piped.stderr.contains("quotes")
    expect run_command("four {question}")
      == CommandResult { ..piped, stderr: "{piped.stderr.trim()}. {needs_quotes}\n" }
  })
}
