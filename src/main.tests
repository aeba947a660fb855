// These tests run the real main on a simulated machine.
import server/scenarios { CommandResult, run_command }

fn with_tool(scene: fn()) { scenarios.run(main, autostart: false, scene) }

test "eval prints a line for each angle" with scenarios {
  with_tool(() => {
    expect run_command("eval 0 8192 49152")
      == CommandResult { stdout: "0 0 32767\n8192 23171 23171\n49152 -32767 0\n" }
  })
}
