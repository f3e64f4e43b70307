// These tests run the real main on a simulated machine.
import server/scenarios { CommandResult, run_command }

const four = """
  project Robots size 2
  project Garden size 2 teams 0-1
  pupil Ann wants Robots Garden
  pupil Bo wants Robots
  pupil Cy wants Robots Garden
  pupil Di wants Robots
  apart Ann Bo
  """

fn with_tool(scene: fn()) {
  scenarios.run(main, autostart: false, files: [("four", four), ("typo", "\npupl Ann")], scene)
}

fn refused(exit_code: u8, message: Str) -> CommandResult {
  CommandResult { exit_code, stderr: "teams: {message}\n" }
}

test "a class is read" with scenarios {
  with_tool(() => {
    expect run_command("four") == CommandResult { stdout: "4 pupils\n" }
  })
}

test "a class file that's missing or wrong is refused" with scenarios {
  with_tool(() => {
    expect run_command("x") == refused(2, "\"x\": no such file or folder")
    expect run_command("typo")
      == refused(2, "typo: line 2: a line begins with project, pupil or apart")
  })
}
