// The memory limit, and the refusal of a class that's too complex for it.
import server/scenarios { CommandResult, run_command, write_file }
import ../helpers { one_project, two_ways_each }
import ../main { four, printed, refused, with_tool }

test "a class that's too complex is refused, with no count" with scenarios {
  with_tool(() => {
    write_file("threes", one_project(12, "size 3"))
    expect run_command("threes count --memory 3M") == printed(["15400 divisions"])
    expect run_command("threes count --memory 2100K")
      == refused(3, "the class is too complex for the --memory limit of 2.1 MiB")
    expect run_command("threes count --memory 20K")
      == refused(3, "the class is too complex for the --memory limit of 20.0 KiB")
    expect run_command("threes count --memory 33G").exit_code == 2
    expect run_command("threes count --memory lots").exit_code == 2
  })
}

test "the program and the class file count toward the memory limit" with scenarios {
  with_tool(() => {
    expect run_command("four count --memory 1M").exit_code == 3
    write_file("padded", four + "\n".repeat(40_000))
    expect run_command("padded count --memory 4M") == printed(["3 divisions"])
    expect run_command("padded count --memory 3M")
      == refused(3, "the class is too complex for the --memory limit of 3.0 MiB")
  })
}

test "a question may name a whole school, but a far longer line ends the run" with scenarios {
  with_tool(() => {
    names = List.filled_by(200, id => "{"n".repeat(200)}{id}")
    write_file(
      "school",
      "project Art size 200\n" + names.map(name => "pupil {name} wants Art\n").join(""),
    )
    expect run_command("school", input: "fix Art {names.join(" ")}") == printed(["1 division"])
    expect run_command("four", input: "x".repeat(20_000))
      == refused(2, "\"standard input\": line 1 is too long")
  })
}

test "a class that's too complex gets just the hints that could help it" with scenarios {
  with_tool(() => {
    for (open, closed) in [(1, 0), (1, 2), (2, 0), (2, 2), (3, 0), (3, 2)] {
      for wishes in [1, 2] {
        write_file("class", fifteen_pupils(open, closed, wishes))
        expect run_command("class count --memory 2100K") == hinted(min(open, wishes), open)
        expect run_command("class count --memory 2100K --wishes 1") == hinted(1, open)

        // Here the file is too large to read.
        expect run_command("class count --memory 2050K")
          == refused(3, "the class is too complex for the --memory limit of 2.0 MiB")
      }
    }

    // Only Ann has three wishes, and she has a closed project among them as well.
    write_file(
      "class",
      "project Play size 1 teams 0\nproject Maps size 1\n{two_ways_each(60)}"
        + "pupil Ann wants Art Play Maps Music",
    )
    for (option, wishes) in [("", 3), ("--wishes 9", 3), ("--wishes 2", 2), ("--wishes 1", 1)] {
      expect run_command("class count --memory 2120K {option}") == hinted(wishes, open_projects: 3)
    }
  })
}

// Returns a class file in which everyone wants the first few projects. The open ones come first.
fn fifteen_pupils(open: Size, closed: Size, wishes: Size) -> Text {
  names = List.filled_by(open, id => "P{id}") + List.filled_by(closed, id => "Closed{id}")
  var file = ""
  for id, name in names {
    file.add("project {name} size 3 teams {if id < open { "0-9" } else { "0" }}\n")
  }

  for id in 0..15 {
    file.add("pupil s{id} wants {names.first_items(wishes).join(" ")}\n")
  }

  file
}

fn hinted(wishes_in_use: Int, open_projects: Int) -> CommandResult {
  var message = "the class is too complex for the --memory limit of 2.1 MiB"
  if wishes_in_use > 1 {
    message.add(". Try --wishes {wishes_in_use - 1}, which uses only each pupil's first wishes")
  }

  if open_projects > 1 {
    message.add(". Listing the projects in another order may help, and loses no division")
  }

  refused(3, message)
}
