// These tests run the real main on a simulated machine.
import server/scenarios { CommandResult, run_command, start_command, wait }

fn with_tool(scene: fn()) { scenarios.run(main, autostart: false, scene) }

test "a simulated node prints until SIGTERM, and then exits cleanly" with scenarios {
  with_tool(() => {
    child = start_command("stress a")
    wait(2500ms)
    child.signal(:term)
    expect child.wait_for_exit(1s) == 0 and child.stdout() == "a is alive\n".repeat(3)
  })
}

test "a simulated node crashes when it's told to" with scenarios {
  with_tool(() => {
    expect run_command("stress a --fault crash@1.5s") == CommandResult {
      exit_code: 1,
      stdout: "a is alive\n".repeat(3),
      stderr: "simulated crash\n",
    }
  })
}

test "a simulated node that hangs is silent, and ignores SIGTERM" with scenarios {
  with_tool(() => {
    child = start_command("stress a --fault hang@0s")
    wait(5s)
    child.signal(:term)
    expect child.wait_for_exit(1m) is none and child.stdout() == "a is alive\n"
    child.signal(:kill)
  })
}
