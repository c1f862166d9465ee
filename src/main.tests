// These tests run the real main on a simulated machine.
import server/scenarios { CommandResult, run_command }

fn with_tool(scene: fn()) { scenarios.run(main, autostart: false, scene) }

test "describes a rotor" with scenarios {
  with_tool(() => {
    expect run_command("12")
      == CommandResult { stdout: "Prime factors: [2, 3]\nCyclotomic polynomial: x^4 - x^2 + 1\n" }
    expect run_command("1").exit_code == 2
  })
}
