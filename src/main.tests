// These tests run the real main on a simulated machine.
import server/scenarios { CommandResult, run_command }

const flights = "Long,Short\n2.5,2.0\n2.7,2.3\n2.2,2.1\n"

fn with_tool(scene: fn()) {
  scenarios.run(main, autostart: false, files: [("in", flights)], scene)
}

fn refusal(exit_code: u8, message: Str) -> CommandResult {
  CommandResult { exit_code, stderr: "luck: {message}\n" }
}

test "a file and standard input are read alike" with scenarios {
  with_tool(() => {
    expect run_command("in").exit_code == 0
    expect run_command(each("", "-"), input: flights) == run_command("in")
  })
}

test "a mistake is explained, and nothing is drawn" with scenarios {
  with_tool(() => {
    expect run_command("x") == refusal(2, "\"x\": no such file or folder")
    expect run_command("", input: "A,B\n1,2s\n")
      == refusal(1, "line 2: \"2s\" isn't a plain number, such as 2.35")
    expect run_command("--paired", input: "A,B\n1,2\n3,\n")
      == refusal(1, "line 3: a pair needs a measurement in both columns")
  })
}
