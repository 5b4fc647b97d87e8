// What the children do in the event loop's tests.
import exec { Script, ScriptStep }

pub fn heartbeats(seconds: Int) -> List<ScriptStep> {
  var steps = List<ScriptStep>()
  for _ in 0..seconds { steps.extend([:stdout("alive\n"), :sleep(1s)]) }
  steps
}

// Runs for 11 seconds, and prints half a second after its duration.
pub fn full_run() -> List<ScriptStep> {
  heartbeats(10) + [:sleep(500ms), :stdout("alive\n"), :sleep(500ms)]
}

// A script can't handle SIGTERM, so this one ignores it, and exits by itself soon after.
pub fn healthy(code: Int = 0) -> Script {
  Script { steps: full_run(), ignores_signals: true, code }
}

pub fn exits(seconds: Int, code: Int) -> Script { Script { steps: heartbeats(seconds), code } }

pub fn hangs(seconds: Int) -> Script {
  Script { steps: heartbeats(seconds) + [:sleep(1000h)], ignores_signals: true }
}

// Prints every millisecond for 6 seconds.
pub fn chatters() -> Script {
  var steps = List<ScriptStep>()
  for _ in 0..6000 { steps.extend([:stdout("alive\n"), :sleep(1ms)]) }
  Script { steps }
}

// The time between two outputs, in steps of 400 ms, so that none falls just as `short_run` ends.
pub type Gap = u8 where 1 <= it <= 9
pub type Gaps = List<Gap> where it.size <= 4

// Prints at once and after each gap, and then hangs. Any signal ends it.
pub fn prints_after(gaps: Gaps) -> Script {
  var steps: List<ScriptStep> = [:stdout("alive\n")]
  for gap in gaps { steps.extend([:sleep(400ms * gap), :stdout("alive\n")]) }
  Script { steps: steps + [:sleep(1000h)] }
}

// These are more than a pipe holds, so a child has to wait for them to be read.
pub fn flood() -> Text { "x".repeat(100_000) }

// A healthy child floods a pipe at one of these points, and then takes most of its time to respond.
pub type Flood = before_first_output | between_outputs | summary | summary_of_errors

pub fn flooding_child(when: Flood) -> Script {
  burst: List<ScriptStep> = [
    :sleep(500ms),
    if when is :summary { :stdout(flood()) } else { :stderr(flood()) },
    :sleep(2s),
  ]
  steps = match when {
    :before_first_output => burst + heartbeats(100)
    :between_outputs => heartbeats(1)[..1] + burst + heartbeats(100)
    :summary | :summary_of_errors =>
      [ScriptStep.stdout("alive\n"), :sleep(100ms), :stdout("alive\n")] + burst
  }

  Script { steps, ignores_signals: when is :summary | :summary_of_errors }
}
