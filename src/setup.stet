// All that comes before a run's first child: its options, its rack and its record.
import cli
import exec
import io
import ./burn_in { BurnIn, Server }
import ./nodes { Period, Rules }
import ./power { Watts }
import ./programs { Program }
import ./rack_file { Rack }
import ./record { Mismatch, Record, Unusable }
import ./record_file { RecordFile }
import ./runner { Runner }

pub data Run {
  breaker: Watts,            // the most that the rack may draw
  duration: Period,          // how long a node has to run, unless the rack file says
  restarts: Size = 2,        // how often a failed node is restarted
  hang_after: Period = 30s,  // how long a child may be silent, or take to exit
  stress: cli.Setting?,      // a stress program to run in place of the simulated nodes
  record: cli.File?,         // where to save the results, and carry on from if it exists
  retest: List<Text> = [],   // start this node afresh, whatever its result in the record
}
  where retest.is_empty() or record is not none,
    "--retest needs an existing record, named by --record"

pub Run is cli.Cli {
  breaker as "--breaker WATTS"
  duration as "--duration TIME"
  hang_after as "--hang-after TIME"
  stress as "--stress PROGRAM"
  record as "--record FILE"
  retest as "--retest NODE"
}

fn Run.rules(self) -> Rules {
  Rules { duration: @duration, restarts: @restarts, hang_after: @hang_after }
}

// Why the burn-in can't begin.
pub data Refusal { message: Text }

pub fn prepare(file: cli.File, options: Run) -> Runner {
  text = io.read_text(file.path()) catch e { fail Refusal { message: e.unquoted() } }
  rack = rack_file.parse(text) catch e { fail Refusal { message: "{file.text()}: {e.message}" } }
  program = choose_program(rack, options)
  if options.retest.first_where(name => not rack.servers.any(server => server.name == name))
      is some(name) {
    fail Refusal { message: "--retest {name}: it isn't in {file.text()}" }
  }

  match options.record {
    some(kept_in) => open_record(kept_in, rack.servers, options, program)
    none => Runner.new(plan(rack.servers, options), program)
  }
}

fn choose_program(rack: Rack, options: Run) -> Program {
  chosen = options.stress else return :simulated(rack.faults)

  // Otherwise a typo here would be reported as a rack of failed nodes.
  exec.check_exists("{chosen.setting()}") catch e {
    fail Refusal { message: "can't run {chosen.text()}: {e}" }
  }

  :external(chosen)
}

// Locks the record, carries on from it if it exists, and saves it.
fn open_record(kept_in: cli.File, rack: [Server], options: Run, program: Program) -> Runner {
  // Nothing is saved unless the record and the rack have both been accepted. What's saved then has
  // the histories that were carried over and each node's duration, and the run doesn't begin
  // without it.
  claim before RecordFile.save_or_undo(_, saved) {
    last plan(planned, _) returned _
      and saved.entries.map(entry => entry.name) == planned.map(server => server.name)
      and saved.entries.map(entry => entry.history) == planned.map(server => server.history)
      and saved.entries.map(entry => entry.duration else saved.rules.duration)
        == planned.map(server => server.duration else options.duration)
  }

  claim before plan(planned, _) {
    last RecordFile.last_saved returned none
      or (last Record.carry_on returned carried and carried == planned)
  }

  claim if succeeds { RecordFile.save_or_undo returned _ }
  claim before Runner.new(_, _, held) { held is not none }

  {
    var file = record_file.open(kept_in.path())
    servers = match file.last_saved() {
      some(saved) => saved.carry_on(rack, options.rules(), program.as_typed(), options.retest)
      none if options.retest.is_empty() => copy rack
      none => fail Refusal {
        message: "--retest needs an existing record, and there's no {kept_in.path().display()}",
      }
    }

    // This save comes after every other refusal, and before any child starts.
    burn_in = plan(servers, options)
    file.save_or_undo(Record.of(burn_in.rules, burn_in.nodes, program.as_typed())) catch e {
      _ = burn_in.finish()
      fail e
    }

    Runner.new(take burn_in, program, take file)
  } catch e {
    fail Refusal {
      message: match e {
        Refusal(refusal) => refusal.message
        // A record that was missing only exists by its first save if another run has created it.
        io.Error(failure) if failure.reason is :busy | :exists =>
          "{failure.path}: another run is using it"
        io.Error(failure) => failure.unquoted()
        Unusable(why) => "{kept_in.text()}: {why.message}"
        Mismatch(why) => "{kept_in.text()}: {why.message()}"
      },
    }
  }
}

fn plan(servers: [Server], options: Run) -> BurnIn {
  // Each node runs for its own duration if it has one, and otherwise for --duration.
  claim if succeeds {
    result.nodes.map(node => node.rules.duration)
      == servers.map(server => server.duration else options.duration)
  }

  breaker = options.breaker
  BurnIn.new(servers, breaker, options.rules()) catch e {
    fail Refusal {
      message: match e {
        :too_much_at_idle => "the rack draws over {breaker} W when it's idle"
        :never_fits(name) => "{name} would take the rack over {breaker} W, even with the rest idle"
      },
    }
  }
}
