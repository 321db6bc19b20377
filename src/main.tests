// Runs the real main on a simulated machine. The tests in commands/ do that for each subject.

import server/scenarios { CommandResult, run_command }
import ./plans { warehouse }

// The machine has the warehouse example as plan.json.
pub fn with_tool(scene: fn()) {
  files: [(Str, [u8])] = [("plan.json", warehouse)]
  scenarios.run(main, autostart: false, files: files, scene)
}

pub fn expect_output(command: Str, input: Str, stdout: Str) {
  with_tool(() => {
    expect run_command(command, input: input) == CommandResult { stdout }
  })
}

test "--help prints the usage of the program or of a command" with scenarios {
  expected = """
    usage: losses compare [options] PLAN
    show each quote's costs, and recommend one
      --current NAME   the current insurer's quote, to stay with if it's within the risk limit
      --margin AMOUNT  the average saving that a change has to beat, by default 0 (at least 0)
      -h, --help

    """
  with_tool(() => {
    expect run_command("compare --help") == CommandResult { stdout: expected }
    run = run_command("--help")
    expect run.exit_code == 0 and run.stdout.starts_with("usage: losses COMMAND\n")
  })
}
