// burn-in run RACK --breaker WATTS --duration TIME [OPTIONS]
// burn-in report FILE
// burn-in stress NODE [OPTIONS]
import children { Children }
import cli
import exec
import io
import system
import tasks
import ./burn_in { BurnIn }
import ./faults { Fault }
import ./interruption
import ./nodes { Node, Period }
import ./processes { Processes }
import ./record { Record, Unusable }
import ./record_file { RecordFile }
import ./report
import ./runner { Runner }
import ./setup { Run, prepare }
import ./simulated_node

// Burns in a simulated rack of servers without tripping its breaker.
type Action =
  | run(rack: cli.File, Run)    // burn in every node that a CSV file lists
  | report(file: cli.File)      // print the final list from a record, as it was last saved
  | stress(node: Text, Stress)  // play one simulated node, as `run` has each child do

data Stress {
  fault: Fault?,           // how to go wrong: crash@TIME or hang@TIME
  heartbeat: Period = 1s,  // how often to print
}

Action is cli.Cli
Stress is cli.Cli { fault as "--fault FAULT", heartbeat as "--heartbeat TIME" }

fn main() -> u8 {
  action = cli.read<Action>("burn-in") catch e { return cli.report(e) }
  match action {
    :run(file, options) => run(file, options)
    :report(file) => show_record(file)
    :stress(node, options) => simulated_node.stress(node, options.heartbeat, options.fault)
  }
}

fn run(file: cli.File, options: Run) -> u8 {
  // A run that begins is concluded, which decides whether the exit code is 0.
  claim after prepare returned _ { conclude called }
  claim if result == 0 { conclude returned 0 }

  var orchestrator = prepare(file, options) catch refusal { return refuse(refusal.message) }
  (code, received) = interruption.catch_signals(() => {
    interruption.cancel_at_signal(() => orchestrator.run())
    tasks.uncanceled(forever, () => conclude(edit orchestrator))
  })

  orchestrator.finish()

  // Shells expect a program to end by the signal that it received, but lost results matter more.
  if code != 3 and received is some(signal) { Signals.exit_with_signal(signal) }
  code
}

// Stops the children, saves the record and prints the final list. Returns the exit code.
fn conclude(edit orchestrator: Runner) -> u8 {
  // The final list is of all the nodes, and all of it is sent to standard output.
  claim after Runner.close returned results {
    any report.final_list(listed) returned _ { listed == results }
  }

  claim after report.final_list returned list { io.write_stdout(list) called }

  // The last save comes after the last exit, whether or not an earlier one failed.
  claim before Runner.save(_) { Runner.close never called }
  claim before Runner.close(_) { Runner.wind_down called and Runner.save called }
  claim after Runner.wind_down returned _ { Runner.save called }

  // The exit code is only 0 if every node passed.
  claim if result == 0 {
    any Runner.close returned results { results.all(node => node.phase is :passed) }
  }

  orchestrator.wind_down()
  var unsaved: io.Error? = none
  orchestrator.save() catch e { unsaved = e }
  results = orchestrator.close()
  if unsaved is some(e) { _ = io.report(3, "burn-in: the record wasn't saved: {e}") }
  if print_list(results) and unsaved is none { exit_code(results) } else { 3 }
}

fn show_record(file: cli.File) -> u8 {
  claim never uses files except [files.read]
  claim never uses programs

  // The list is of all the saved nodes, and the exit code is only 0 if every one has passed.
  claim after Record.nodes returned results {
    any report.final_list(listed) returned _ { listed == results }
  }

  claim if result == 0 {
    any Record.nodes returned results { results.all(node => node.phase is :passed) }
  }

  saved = record_file.read(file.path()) catch e {
    return refuse(match e {
      io.Error(failure) => failure.unquoted()
      Unusable(why) => "{file.text()}: {why.message}"
    })
  }

  results = saved.nodes()
  if print_list(results) { exit_code(results) } else { 3 }
}

fn refuse(message: Str) -> u8 { io.report(2, "burn-in: {system.unquoted_line(message)}") }

// Returns false if the list was lost.
fn print_list(results: [Node]) -> Bool {
  io.write_stdout(report.final_list(results)) catch e {
    _ = io.report(3, "burn-in: the final list was lost: {e}")
    return false
  }

  true
}

fn exit_code(results: [Node]) -> u8 {
  if report.count(results, :passed) == results.size { 0 } else { 1 }
}

// The claims below are about the whole program.

// There's no other way to start a child than the one that asks for admission.
claim never uses Processes.start except [Runner.start_next]
claim never uses exec.start except [Processes.start]

// Nor is there another way to count a sign of life or a holdup than those that have claims.
claim never uses BurnIn.hear except [Runner.listen]
claim never uses Node.hear except [BurnIn.hear]
claim never uses BurnIn.end_duration except [Runner.end_durations]
claim never uses Node.end_duration except [BurnIn.end_duration]
claim never uses BurnIn.await_response except [Runner.start_next, Runner.check_children]
claim never uses Node.await_response except [BurnIn.await_response]
claim never uses BurnIn.excuse except [Runner.excuse_writers]
claim never uses Node.excuse except [BurnIn.excuse]

// A node is only failed for what its own children did. Each step toward using up an attempt has
// one way in, and the first is an exit that the event loop takes in.
claim never uses Runner.take_event except [Runner.listen, Runner.wind_down]
claim never uses Runner.record_attempt except [Runner.take_event]
claim never uses BurnIn.end_attempt except [Runner.record_attempt]
claim never uses Node.end_attempt except [BurnIn.end_attempt]

// No exit is taken from the children anywhere else, where it could be dropped.
claim never uses Children.next except [Runner.take_event]
claim never uses Processes.remove_if_gone except [Runner.take_event]

// A child's power is given up in no other way, unless it never started or was cut short.
claim never uses BurnIn.undo_start except [Runner.start_next]
claim never uses Node.undo_start except [BurnIn.undo_start]
claim never uses BurnIn.cut_short except [Runner.take_event]
claim never uses Node.cut_short except [BurnIn.cut_short]

// This program writes nothing but a record, and that's only done as a run begins, or by its Runner.
claim never uses files except [
  files.read,
  exec.start,
  record_file.open,
  RecordFile.save,
  RecordFile.save_or_undo,
]

claim never uses RecordFile.save except [RecordFile.save_or_undo, Runner.save]
claim never uses RecordFile.save_or_undo except [setup.open_record]

// The Runner only lets go of its record after the last save.
claim never uses Runner.close except [conclude]
