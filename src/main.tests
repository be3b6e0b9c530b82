// These tests run the real main on a simulated machine.
import server/scenarios { CommandResult, run_command }

test "the example that is printed can be read back" with scenarios {
  scenarios.run(main, autostart: false, () => {
    expect mill.parse(run_command("example").stdout).passes.size == 3
  })
}
