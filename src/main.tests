// These tests run the real main on a simulated machine.
import exec { Script }
import unix
import extra/tui
import server/scenarios { CommandResult, HostProcess, run_command, start_command, wait }
import ./sample_rack { header, whole_run, with_tool }

test "the final list has each node's result, restarts and exits" with scenarios {
  with_tool(() => {
    result = run_command("run rack.csv --breaker 1000 --duration 10s --hang-after 4s")
    expect result.exit_code == 1 and result.stdout == whole_run
  })
}

test "the exit code is 0 if every node passes" with scenarios {
  with_tool(() => {
    result = run_command("run rack.csv --breaker 700 --duration 1m --restarts 3")
    expect result.exit_code == 0 and result.stdout.ends_with("\n3 passed, 0 failed\n")
  })
}

test "by default a child may be silent for 30 seconds, and a node gets 2 restarts" with scenarios {
  with_tool(() => {
    scenarios.write_file(
      "mute.csv",
      "name,idle,surge,stress,ramp,faults\na,1,2,2,0s,{"hang@0s ".repeat(9)}",
    )
    expect run_command("run mute.csv --breaker 2 --duration 1h").stdout == """
      NODE  RESULT  RESTARTS  CHILDREN
      a     failed         2  hung after 30s: signal 9
                              hung after 30s: signal 9
                              hung after 30s: signal 9
      0 passed, 1 failed

      """
  })
}

test "a simulated node has its faults in order, one for each child" with scenarios {
  with_tool(() => {
    scenarios.write_file(
      "faults.csv",
      """
        name,idle,surge,stress,ramp,faults
        good,100,500,300,200ms,
        bad,100,500,300,200ms,crash@0s hang@0s crash@0s
        """,
    )
    result = run_command("run faults.csv --breaker 2000 --duration 500ms --hang-after 2s")
    expect result.exit_code == 1 and result.stdout == """
      NODE  RESULT  RESTARTS  CHILDREN
      good  passed         0  ran the full duration: exit code 0
      bad   failed         2  ended early after 0s: exit code 1
                              hung after 2s: signal 9
                              ended early after 0s: exit code 1
      1 passed, 1 failed

      """
  })
}

test "a node's own duration takes the place of --duration, for each of its children"
    with scenarios {
  with_tool(() => {
    scenarios.write_file(
      "mixed.csv",
      """
        name,duration,idle,surge,stress,ramp,faults
        long,30s,1,2,2,0s,crash@25s crash@29s
        short,2s,1,2,2,0s,crash@1s crash@5s
        plain,,1,2,2,0s,crash@9s crash@15s
        """,
    )
    expect run_command("run mixed.csv --breaker 6 --duration 10s").stdout == """
      NODE   RESULT  RESTARTS  CHILDREN
      long   passed         2  ended early after 25s: exit code 1
                               ended early after 29s: exit code 1
                               ran the full duration: exit code 0
      short  passed         1  ended early after 1s: exit code 1
                               ran the full duration: exit code 0
      plain  passed         1  ended early after 9s: exit code 1
                               ran the full duration: exit code 0
      3 passed, 0 failed

      """
  })
}

test "the rack file takes the same durations as --duration" with scenarios {
  text = each("1.5s", "1m2s", "PT2S", "2sec", "1us", "0.1us", "0", "0s", "-1s", "+1s", "2", "1s1m")
  with_tool(() => {
    scenarios.write_file("plain.csv", "name,idle,surge,stress,ramp\na,1,2,2,0s\n")
    scenarios.write_file("own.csv", "name,idle,surge,stress,ramp,duration\na,1,2,2,0s,{text}\n")
    by_option = run_command("run plain.csv --breaker 2 --duration={text}")
    by_column = run_command("run own.csv --breaker 2 --duration 1h")
    expect by_column.exit_code == by_option.exit_code and by_column.stdout == by_option.stdout
    expect by_column.exit_code == 2 or by_column.stderr == by_option.stderr
  })
}

test "Ctrl-C ends the run with the list so far" with scenarios {
  with_tool(() => {
    process = start_command("run rack.csv --breaker 700 --duration 10s")
    wait(15s)
    process.signal(:int)
    expect process.wait_for_exit(1s) == 130
    expect process.stdout() == """
      NODE   RESULT      RESTARTS  CHILDREN
      web    passed             0  ran the full duration: exit code 0
      cache  unfinished         0  ended early after 3s: exit code 1
      db     unfinished         0
      1 passed, 0 failed, 2 unfinished

      """
  })
}

table StopSignal | kind: unix.SignalKind {
  int            | :int
  term           | :term
  hup            | :hup
}

type LaterSignals = List<(u8, StopSignal)> where it.size <= 3

test "only a second Ctrl-C keeps the final list from being printed once" (
  first: StopSignal,
  later: LaterSignals,
  has_record: Bool,
) with scenarios {
  with_tool(() => {
    Exec.register("burn", Script { steps: [:sleep(1000h)] })
    record = if has_record { " --record rec" } else { "" }
    process = start_command("run rack.csv --breaker 700 --duration 10s --stress burn{record}")
    wait(1s)
    Exec.signal.answer_next(:done)  // The kill has no effect, so the run takes 10 s to end.
    process.signal(first.kind)

    var now = 0ms, first_ctrl_c: Duration? = if first is :int { 0ms } else { none }
    for (steps, signal) in later {
      // None comes just as a repeat of Ctrl-C stops being taken for the same one, after 200 ms.
      wait(7ms * steps)
      now += 7ms * steps
      process.signal(signal.kind)
      if signal is not :int { continue }
      if first_ctrl_c is some(at) and now - at >= 200ms {
        expect process.wait_for_exit(10ms) == 130 and process.stdout() == ""
        return
      }

      first_ctrl_c = first_ctrl_c else now
    }

    expect process.wait_for_exit(11s) is some(129 | 130 | 143)
    expect process.stdout() == """
      NODE   RESULT      RESTARTS  CHILDREN
      web    failed             0  still there after 0s: no exit was seen
      cache  unfinished         0
      db     unfinished         0
      0 passed, 1 failed, 2 unfinished

      """
  })
}

test "a run ends by SIGTERM if that came, or else by SIGINT, or else by SIGHUP" with scenarios {
  signals = [each(StopSignal.all), each(StopSignal.all)]
  with_tool(() => {
    Exec.register("burn", Script { steps: [:sleep(1000h)] })
    process = start_command("run rack.csv --breaker 700 --duration 10s --stress burn")
    wait(1s)
    Exec.signal.answer_next(:done)  // The kill has no effect, so the run takes 10 s to end.
    for signal in signals {
      process.signal(signal.kind)
      wait(100ms)
    }

    expected = if signals.has(:term) { 143 } else if signals.has(:int) { 130 } else { 129 }
    expect process.wait_for_exit(11s) == expected
  })
}

test "another stress program gets the node's name and the attempt's number" with scenarios {
  set_time_limit(120s)  // A thorough run repeats this many times, with damaged inputs.
  with_tool(() => {
    Exec.register("burn", Script { code: 4 })
    result = run_command("run rack.csv --breaker 700 --duration 1s --restarts 1 --stress burn")
    expect result.exit_code == 1 and result.stdout.ends_with("0 passed, 3 failed\n")
    expect Exec.calls.map(words => words.join(" ")).filter(line => line.starts_with("burn web"))
      == ["burn web 1", "burn web 2"]
  })
}

fn screen(process: HostProcess) -> Text {
  var pane = tui.Pane.new(80, 24, 0)
  _ = pane.push(process.terminal_output().bytes)
  pane.frame(0).text()
}

test "a terminal has one live table below the log, and then the final list" with scenarios {
  with_tool(() => {
    process = start_command("run rack.csv --breaker 700 --duration 10s", has_terminal: true)
    wait(1s)
    expect screen(process).contains("predicted 700 W of 700 W")
    wait(2s)
    expect screen(process).contains("predicted 500 W of 700 W")
    expect screen(process).count("predicted") == 1 and screen(process).starts_with("info: start")

    expect process.wait_for_exit(1h) == 1
    expect screen(process).trim().ends_with("2 passed, 1 failed")
    expect not screen(process).contains("predicted")
  })
}

table Refused | arguments: Str                                       | message: Str {
  no_file     | "x.csv --breaker 1 --duration 1s"                    | "x.csv: no such file or folder"
  no_nodes    | "empty.csv --breaker 1 --duration 1s"                | "empty.csv: there are no nodes"
  idle        | "rack.csv --breaker 299 --duration 1s"               | "the rack draws over 299 W when it's idle"
  surge       | "rack.csv --breaker 699 --duration 1s"               | "web would take the rack over 699 W"
  no_time     | "rack.csv --breaker 700 --duration 0s"               | "has to be above zero"
  no_breaker  | "rack.csv --duration 1s"                             | "--breaker is needed"
  restarts    | "rack.csv --breaker 700 --duration 1s --restarts -1" | "--restarts"
  no_program  | "rack.csv --breaker 700 --duration 1s --stress nope" | "can't run nope"
}

test "a run that can't begin says why, and exits with 2" with scenarios {
  refused = each(Refused.all)
  with_tool(() => {
    Exec.only_scripts = true
    scenarios.write_file("empty.csv", header)
    result = run_command("run {refused.arguments}")
    expect result.exit_code == 2 and result.stdout == ""
    expect result.stderr.contains(refused.message)
  })
}

test "a final list that can't be written exits with 3" with scenarios {
  with_tool(() => {
    process = start_command("run rack.csv --breaker 700 --duration 1s")
    process.close_output()
    expect process.wait_for_exit(1h) == 3
  })
}

test "a simulated node prints until SIGTERM, and then exits cleanly" with scenarios {
  with_tool(() => {
    child = start_command("stress a")
    wait(2500ms)
    child.signal(:term)
    expect child.wait_for_exit(1s) == 0 and child.stdout() == "a is alive\n".repeat(3)
  })
}

test "a simulated node crashes when it's told to" with scenarios {
  with_tool(() => {
    expect run_command("stress a --fault crash@1.5s") == CommandResult {
      exit_code: 1,
      stdout: "a is alive\n".repeat(3),
      stderr: "simulated crash\n",
    }
  })
}

test "a simulated node that hangs is silent, and ignores SIGTERM" with scenarios {
  with_tool(() => {
    child = start_command("stress a --fault hang@0s")
    wait(5s)
    child.signal(:term)
    expect child.wait_for_exit(1m) is none and child.stdout() == "a is alive\n"
    child.signal(:kill)
  })
}
