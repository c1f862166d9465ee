// Runs the real main on a simulated machine. The tests that do so are in command/, with a file for
// each subject.
import server/scenarios { CommandResult, run_command }
import ./command/printout { Request }

const printouts = embed "command/expected/"

pub fn with_tool(scene: fn()) { scenarios.run(main, autostart: false, scene) }

// A run that succeeds, and prints just what's in command/expected/NAME.txt.
pub fn prints(name: Str) -> CommandResult {
  (_, bytes) = printouts.first_where(file => file.0 == "{name}.txt") else panic("no {name}.txt")
  CommandResult { stdout: bytes.utf8() else panic("{name}.txt isn't text") }
}

pub fn ruled_out_error(advice: Str) -> CommandResult {
  CommandResult {
    exit_code: 1,
    stderr: "rotor: found no balanced layout, even with dummies. The samples can't balance by "
      + "themselves. {advice}\n",
  }
}

pub fn expect_answered(request: Request) {
  run = run_command(request.arguments())
  expect run is CommandResult { exit_code: 0, stderr: "", .. }
  request.expect_answered_by(run.stdout)
}
