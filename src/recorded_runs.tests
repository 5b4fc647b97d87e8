// These tests run the real main with --record, on a simulated machine.
import exec { Script }
import unix
import server/scenarios {
  CommandResult, HostProcess, main_host, read_file_bytes, run_command, set_disk_fault,
  start_command, wait, write_file,
}
import ./main as tool
import ./sample_rack { cache, db, header, web, whole_run, with_tool }

with scenarios

// On this breaker, the nodes run one at a time.
const command = "run rack.csv --breaker 700 --duration 10s --hang-after 4s --record rec"

// The nodes whose children have been started so far, in order.
fn starts() -> Text { Exec.calls.map(words => words[words.size - 1]).join(" ") }

fn stop_at(time: Duration, signal: unix.SignalKind, arguments: Str = command) -> HostProcess {
  process = start_command(arguments)
  wait(time)
  process.signal(signal)
  expect process.wait_for_exit(1s) == 128 + signal.number
  process
}

test "a finished run isn't run again, and ends as it did" {
  with_tool(() => {
    for _ in 0..2 {
      result = run_command(command)
      expect result.exit_code == 1 and result.stdout == whole_run
      expect starts() == "web cache cache db db db"
    }
  })
}

test "a run carries on with the next attempt and its fault, ahead of a new node" {
  with_tool(() => {
    _ = stop_at(33s, :kill)
    expect starts() == "web cache cache db db db"
    write_file("rack.csv", header + "new,100,600,300,2s,\n" + db + cache + web)
    result = run_command("run rack.csv --breaker 900 --duration 10000ms --record rec")
    expect starts() == "web cache cache db db db db new"
    expect result.exit_code == 1 and result.stdout == """
      NODE   RESULT  RESTARTS  CHILDREN
      new    passed         0  ran the full duration: exit code 0
      db     failed         2  hung after 5s: signal 9
                               ended early after 2s: exit code 1
                               ended early after 9s: exit code 1
      cache  passed         1  ended early after 3s: exit code 1
                               ran the full duration: exit code 0
      web    passed         0  ran the full duration: exit code 0
      3 passed, 1 failed

      """
    expect result.stderr.starts_with(
      `info: restart at="0:00:00.0" node="db" rack_watts=800 restart=2`
    )
  })
}

test "report prints the list as it was last saved, during a run and after it" {
  with_tool(() => {
    process = start_command(command)
    wait(1s)
    expect run_command("report rec").stdout.ends_with("0 passed, 0 failed, 3 unfinished\n")
    wait(15s)
    expect run_command("report rec") == CommandResult {
      exit_code: 1,
      stdout: """
        NODE   RESULT      RESTARTS  CHILDREN
        web    passed             0  ran the full duration: exit code 0
        cache  unfinished         0  ended early after 3s: exit code 1
        db     unfinished         0
        1 passed, 0 failed, 2 unfinished

        """,
    }

    expect process.wait_for_exit(1h) == 1
    expect run_command("report rec") == CommandResult { exit_code: 1, stdout: whole_run }
  })
}

test "a child that Ctrl-C cuts short isn't a restart, in the final list or the record" {
  with_tool(() => {
    list = stop_at(16s, :int).stdout()
    expect starts() == "web cache cache" and run_command("report rec").stdout == list
    expect list.contains("cache  unfinished         0  ended early after 3s: exit code 1\ndb")
  })
}

test "a child that outlives the kill at Ctrl-C is recorded, and its node has to be retested" {
  with_tool(() => {
    Exec.register_once("burn", Script { steps: [:sleep(1000h)] })
    Exec.register("burn", Script { code: 4 })
    process = start_command("{command} --stress burn")
    wait(1s)
    Exec.signal.answer_next(:done)  // The kill has no effect.
    process.signal(:int)
    expect process.wait_for_exit(11s) == 130
    expect process.stdout()
      .contains("web    failed             0  still there after 0s: no exit was seen")
    expect_refusal("{command} --stress burn", "a child of web outlived its kill")
    expect run_command("{command} --stress burn --retest web").stdout
      .contains("web    failed         2  before retest: still there after 0s: no exit was seen")
  })
}

test "report exits with 0 if every node passed, and with 2 if there's no record" {
  with_tool(() => {
    expect_refusal("report rec", "rec: no such file")
    expect_refusal("report rack.csv", "rack.csv: it isn't a record")
    result = run_command("{command} --restarts 3")
    expect run_command("report rec") == CommandResult { exit_code: 0, stdout: result.stdout }
  })
}

// Expects the command to be refused, with nothing started and the record as it was.
fn expect_refusal(arguments: Str, cause: Str) {
  before = (starts(), read_file_bytes("rec"))
  result = run_command(arguments)
  expect result.exit_code == 2 and result.stdout == "" and result.stderr.contains(cause)
  expect (starts(), read_file_bytes("rec")) == before
}

table Differing | options: Str                                 | cause: Str {
  breaker       | "--breaker 699 --duration 10s"               | "would take the rack over 699 W"
  duration      | "--breaker 700 --duration 11s"               | "made with --duration 10s"
  restarts      | "--breaker 700 --duration 10s --restarts 3"  | "made with --restarts 2"
  program       | "--breaker 700 --duration 10s --stress burn" | "no --stress"
}

test "a run is refused if its options don't go with the record" {
  differing = each(Differing.all)
  with_tool(() => {
    Exec.register("burn", Script {})
    _ = stop_at(15s, :int)
    expect_refusal("run rack.csv {differing.options} --record rec", differing.cause)
  })
}

// web's is shorter than --duration, and cache's is longer.
fn with_durations(web_duration: Str, cache_duration: Str) -> Text {
  "duration,{header}{web_duration},{web}{cache_duration},{cache},{db}"
}

test "a run carries on with each node's own duration, and is refused if one has changed" {
  with_tool(() => {
    write_file("rack.csv", with_durations("2s", "1m"))
    interrupt(command, 30s, each(Stop.all))
    expect starts() == "web cache cache"
    expect run_command("report rec").stdout.ends_with("1 passed, 0 failed, 2 unfinished\n")

    write_file("rack.csv", header + web + cache + db)
    expect_refusal(command, "rec: it was made with a duration of 2s for web")
    write_file("rack.csv", with_durations("2s", "2s"))
    expect_refusal(command, "a duration of 60s for cache")
    expect_refusal("{command} --retest web", "a duration of 60s for cache")

    write_file("rack.csv", with_durations("2000ms", "60s"))
    process = start_command(command)
    wait(59s)
    expect starts() == "web cache cache cache"
    expect process.wait_for_exit(1h) == 1 and process.stdout() == whole_run
    expect run_command("report rec").stdout == whole_run
  })
}

test "a pass isn't kept for a node that's now given longer" {
  with_tool(() => {
    _ = run_command(command)
    write_file("rack.csv", with_durations("24h", ""))
    expect_refusal(command, "a duration of 10s for web")
    write_file("rack.csv", with_durations("10s", ""))
    expect run_command(command).stdout == whole_run
  })
}

test "a retest may change a node's duration, and the record keeps the new one from its start" {
  with_tool(() => {
    _ = run_command(command)
    write_file("rack.csv", with_durations("30s", ""))
    interrupt("{command} --retest web", 20s, each(Stop.all))
    expect run_command("report rec").stdout.contains("web    unfinished         0  before retest: ")

    write_file("rack.csv", with_durations("", ""))
    expect_refusal(command, "a duration of 30s for web, so to change that, use --retest web")

    write_file("rack.csv", with_durations("30s", ""))
    process = start_command(command)
    expect process.wait_for_exit(29s) is none and process.wait_for_exit(3s) == 1
    expect process.stdout().lines()[1..3] == [
      "web    passed         0  before retest: ran the full duration: exit code 0",
      "                         ran the full duration: exit code 0",
    ]
  })
}

test "--duration has to match the record, even if no node uses it" {
  with_tool(() => {
    write_file("rack.csv", "duration,{header}2s,{web}")
    for _ in 0..2 {
      expect run_command(command).exit_code == 0 and starts() == "web"
    }

    expect_refusal("run rack.csv --breaker 700 --duration 2s --record rec", "--duration 10s")
    expect_refusal(
      "run rack.csv --breaker 700 --duration 2s --record rec --retest web",
      "--duration 10s",
    )
  })
}

test "the stress program is compared as it was typed" {
  with_tool(() => {
    for name in ["burn", "./burn"] { Exec.register(name, Script {}) }
    expect run_command("{command} --stress burn").exit_code == 1
    expect_refusal("{command} --stress ./burn", "made with --stress burn")
    expect_refusal(command, "made with --stress burn")
  })
}

test "a rack that's refused gets no record" {
  with_tool(() => expect_refusal("run rack.csv --breaker 1 --duration 1s --record rec", "idle"))
}

test "a recorded node has to stay in the rack file, even if it never started, but can have 0 W" {
  with_tool(() => {
    _ = stop_at(1s, :int)
    write_file("rack.csv", header + web + cache)
    expect_refusal(command, "db isn't in the rack file")
    write_file("rack.csv", header + web + cache + "db,0,0,0,0s,\n")
    expect run_command(command).exit_code == 0
  })
}

test "a file that's cut short or isn't a record is refused" {
  with_tool(() => {
    _ = stop_at(15s, :int)
    whole = read_file_bytes("rec") else panic("it was saved")
    for size in [0, 5, whole.size - 1] {
      write_file("rec", whole[..size])
      expect_refusal(command, "rec: it's damaged or cut short")
      expect_refusal("report rec", "rec: it's damaged or cut short")
    }

    write_file("rec", header)
    expect_refusal(command, "rec: it isn't a record")
  })
}

test "a record that can't be written is refused, even if there's nothing left to run" {
  with_tool(() => {
    if each(true, false) { _ = run_command(command) }
    set_disk_fault(each(:full, :error))
    expect_refusal(command, "rec: ")
  })
}

test "a second run is refused while the first is using the record" {
  with_tool(() => {
    first = start_command(command)
    wait(each(500ms, 14500ms))
    expect_refusal(command, "rec: another run is using it")
    expect first.wait_for_exit(1h) == 1 and first.stdout() == whole_run
  })
}

test "a save that fails is logged, and the next child's end makes up for it" {
  with_tool(() => {
    process = start_command(command)
    wait(1s)
    set_disk_fault(:full)
    wait(11500ms)
    expect process.stderr().contains("error: not_saved") and process.stderr().contains("passed")
    set_disk_fault(:ok)
    wait(3s)
    process.signal(:kill)
    expect process.wait_for_exit(1s) == 137 and run_command(command).stdout == whole_run
    expect starts() == "web cache cache cache db db db"
  })
}

test "a disk that's slower than --hang-after fails no healthy node" {
  with_tool(() => {
    write_file("rack.csv", header + web + cache + "late,100,500,300,0s,crash@9s\n")
    process =
      start_command("run rack.csv --breaker 5000 --duration 10s --hang-after 2s --record rec")
    wait(1s)
    set_disk_fault(:slow(each(700ms, 3s, 20s)))
    expect process.wait_for_exit(1h) == 0
    expect process.stdout().contains("web    passed         0")
      and not process.stderr().contains("hang")
  })
}

test "the end of the run tries the save again, and exits with 3 if that fails" {
  is_mended = each(true, false)
  with_tool(() => {
    process = start_command(command)
    wait(1s)
    set_disk_fault(:full)
    wait(11500ms)
    if is_mended { set_disk_fault(:ok) }
    process.signal(:int)
    expect process.wait_for_exit(1s) == if is_mended { 130 } else { 3 }
    expect process.stdout().ends_with("1 passed, 0 failed, 2 unfinished\n")
    expect process.stderr().contains("the record wasn't saved") == not is_mended

    set_disk_fault(:ok)
    expect run_command(command).stdout == whole_run
    expect starts().count("web") == if is_mended { 1 } else { 2 }
  })
}

test "a retest is saved before any child starts, so an interrupted one is unfinished" {
  with_tool(() => {
    _ = run_command(command)
    _ = stop_at(1s, each(:int, :kill), "{command} --retest web --retest cache --retest web")
    expect run_command("report rec").stdout.lines()[1..4] == [
      "web    unfinished         0  before retest: ran the full duration: exit code 0",
      "cache  unfinished         0  before retest: ended early after 3s: exit code 1",
      "                             before retest: ran the full duration: exit code 0",
    ]

    // It's carried on without --retest, and the faults begin again with the attempts.
    expect run_command(command).stdout.lines()[1..7] == [
      "web    passed         0  before retest: ran the full duration: exit code 0",
      "                         ran the full duration: exit code 0",
      "cache  passed         1  before retest: ended early after 3s: exit code 1",
      "                         before retest: ran the full duration: exit code 0",
      "                         ended early after 3s: exit code 1",
      "                         ran the full duration: exit code 0",
    ]
  })
}

test "a retest needs an existing record, and a node that's in the rack file" {
  with_tool(() => {
    expect_refusal("run rack.csv --breaker 700 --duration 10s --retest web", "--record")
    expect_refusal("{command} --retest web", "--retest needs an existing record")
    _ = run_command(command)
    expect_refusal("{command} --retest web --retest wbe", "--retest wbe: it isn't in rack.csv")
    expect_refusal("{command} --retest web --restarts 1", "--restarts 2")
  })
}

test "of two retests at once, neither loses the other's results" {
  with_tool(() => {
    Exec.register("burn", Script { code: 4 })
    run = "{command} --restarts 0 --stress burn"
    _ = run_command(run)
    scenarios.check_concurrent(
      "{run} --retest web",
      "{run} --retest db",
      reads: ["report rec"],
      busy: ["another run"],
    )
  })
}

type Stop = ctrl_c | kill | power_cut

fn interrupt(arguments: Str, after: Duration, how: Stop) {
  process = start_command(arguments)
  wait(after)
  match how {
    :ctrl_c => process.signal(:int)
    :kill => process.signal(:kill)
    :power_cut => scenarios.power_loss()
  }

  expect process.wait_for_exit(1s) is not none
}

// The last column of the list, for each child that ended.
fn children_in(list: Str) -> List<Text> {
  at = (list.find_bytes("CHILDREN") else return [])
  list.lines()[1..].filter(line => line.contains(": ")).map(line => line[at..])
}

fn saved_children() -> List<Text> { children_in(run_command("report rec").stdout) }

// How many children's ends have been logged.
fn ends_in(log: [Text]) -> Int {
  log.count(line => line.words().get(1) is some("passed" | "failure" | "failed"))
}

type Stops = List<(u8, Stop)> where it.size <= 4

test "however often it's stopped, a burn-in ends as one run would" (stops: Stops) {
  with_tool(() => {
    var ended = 0
    for (steps, how) in stops {
      began = scenarios.checkpoint()
      interrupt(command, 100ms * steps + 50ms, how)
      saved = saved_children()
      expect saved == children_in(whole_run).first_items(saved.size)

      // A kill can come after an end is saved and before it's logged.
      unlogged = saved.size - ended - ends_in(began.log_lines())
      expect unlogged == 0 or (unlogged == 1 and how is not :ctrl_c)
      ended = saved.size
    }

    last_run = scenarios.checkpoint()
    expect run_command(command).stdout == whole_run and ended + ends_in(last_run.log_lines()) == 6
  })
}

test "however often it's stopped, a retest ends as one run would" (
  first: (u8, Stop),
  stops: Stops,
) {
  with_tool(() => {
    _ = run_command(command)
    interrupt("{command} --retest db", 100ms * first.0 + 50ms, first.1)
    for (steps, how) in stops { interrupt(command, 100ms * steps + 50ms, how) }
    [web_and_cache, db_once] = children_in(whole_run).chunks(3).list() else panic("there are six")
    result = run_command(command)
    expect children_in(result.stdout)
      == web_and_cache + db_once.map(child => "before retest: {child}") + db_once
    expect result.stdout.contains("db     failed         2")
  })
}

// a crashes once b is running, and then has no room for its surge until b has finished.
const crowded = "a,100,500,300,1s,crash@3s\nb,100,300,300,0s,\nc,100,150,150,0s,\n"

test "a restart that's owed when the run is stopped is the next run's first start" {
  with_tool(() => {
    write_file("rack.csv", header + crowded)
    interrupt(command, 5s, each(Stop.all))
    expect starts() == "a b"
    write_file("rack.csv", header + "big,100,900,300,1s,\n" + crowded)
    result = run_command("run rack.csv --breaker 1200 --duration 10s --record rec")
    expect starts().starts_with("a b a ") and result.exit_code == 0
    expect result.stdout.contains("a     passed         1  ended early after 3s")
  })
}

// Each child of this program exits at once, with 10 more than its attempt's number.
fn numbered_child() -> u8 {
  10 + u8(Env.args().last()?.to_int() else panic("it's given a number"))
}

test "whatever fails during a run or a retest, no saved exit is lost or counted twice" {
  is_retest = each(false, true)
  run = "{command} --restarts 1 --stress burn"
  files: [(Str, [u8])] = [("rack.csv", header + web)]
  scenarios.run(
    tool.main,
    autostart: false,
    files: files,
    other_programs: _ => numbered_child(),
    () => {
      if is_retest { _ = run_command(run) }
      earlier = saved_children()
      (began, before) = (scenarios.checkpoint(), starts())
      _ = simulate(() => run_command(if is_retest { "{run} --retest web" } else { run }))
      has_started = starts() != before
      log = began.log_lines()
      scenarios.power_loss()

      // The record is usable, and has all that was logged as saved.
      shown = run_command("report rec")
      expect shown.exit_code == 1 or (read_file_bytes("rec") is none and not has_started)
      saved = children_in(shown.stdout)
      marked = earlier.map(child => "before retest: {child}")
      if saved == earlier and not has_started { return }
      expect saved.first_items(marked.size) == marked
      if not log.any(line => line.contains("not_saved")) {
        expect saved.size >= marked.size + ends_in(log)
      }

      // A fault can kill a child, so its status may be a signal.
      all = children_in(run_command(run).stdout)
      expect all.size == marked.size + 2 and all.first_items(saved.size) == saved
      for at, child in all[marked.size..] {
        expect child.ends_with("exit code {11 + at}") or child.contains("signal")
      }
    },
  )
}
