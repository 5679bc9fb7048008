// These tests run the real main on a simulated machine.
import server/scenarios { CommandResult, run_command }

const square = """
  speed,power,outcome
  100,10,clean
  300,10,clean
  100,50,clean
  300,50,clean
  500,10,unfinished
  500,50,burred
  """

fn with_tool(scene: fn()) {
  scenarios.run(main, autostart: false, files: [("cuts.csv", square)], scene)
}

fn refusal(message: Str) -> CommandResult {
  CommandResult { exit_code: 2, stderr: "process-window: {message}\n" }
}

test "the cuts come from a file or from standard input" with scenarios {
  with_tool(() => {
    expect run_command("cuts.csv") == CommandResult { stdout: "6 cuts at 6 settings\n" }
    expect run_command("-", input: square) == run_command("cuts.csv")
  })
}

test "a missing or bad log is refused" with scenarios {
  with_tool(() => {
    expect run_command("x") == refusal("\"x\": no such file or folder")
    expect run_command("-", input: "speed,power,outcome\n") == refusal("there are no test cuts")
  })
}
