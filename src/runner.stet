// The event loop. It starts, watches and stops the children, as the BurnIn decides.
import children { Children, Event }
import exec
import tasks
import ./burn_in { BurnIn }
import ./display { Display }
import ./interruption { Interruption, has_been_interrupted }
import ./journal
import ./nodes { Node, has_missed_deadline }
import ./processes { Exit, Processes, status_of }
import ./programs { Program }
import ./record { Record }
import ./record_file { RecordFile }
import ./stopwatch { Stopwatch, longest_wait, shortest_wait }

pub type Runner {
  burn_in: BurnIn,
  program: Program,
  record: RecordFile?,
  display: Display,
  stopwatch: Stopwatch,
  processes: Processes = Processes.new(),
}

pub fn Runner.new(
  take burn_in: BurnIn,
  program: Program,
  take record: RecordFile? = none,
) -> Runner {
  claim (result.record is none) == (old record is none)

  Runner {
    burn_in: take burn_in,
    program,
    record: take record,
    display: Display.new(),
    stopwatch: Stopwatch.new(),
  }
}

// Saves every node's history and duration, if the run has a record.
pub fn Runner.save(edit self) {
  claim if @record is not none { RecordFile.save called }
  claim before RecordFile.save(_, saved) {
    saved.entries.map(entry => entry.name) == (old @burn_in.nodes).map(node => node.name)
      and saved.entries.map(entry => entry.history)
        == (old @burn_in.nodes).map(node => node.history())
      and saved.rules == old @burn_in.rules
      and saved.entries.map(entry => saved.rules.for_node(entry.duration))
        == (old @burn_in.nodes).map(node => node.rules)
  }

  if edit @record is some(file) {
    file.save(Record.of(@burn_in.rules, @burn_in.nodes, @program.as_typed()))
  }
}

// Returns what became of each node, once the run has been wound down. It lets go of the terminal
// and the record, since the final list may wait a long time to be read.
pub fn Runner.close(edit self) -> List<Node> {
  claim result == old @burn_in.nodes

  @display.erase()
  @record = none
  @burn_in.nodes
}

// A Runner may hold reservations, so it can't just be dropped.
pub fn Runner.finish(take self) { _ = (take @burn_in).finish() }

// Returns when nothing more can happen, or the task is canceled.
pub fn Runner.run(edit self) {
  // No child is started once an interruption has been noticed.
  claim before Runner.start_next(_) { last has_been_interrupted returned false }

  while not has_been_interrupted() {
    // Starting a child takes time, so the others are heard between one start and the next.
    has_started = @start_next()
    deadline = if has_started { @burn_in.schedule.now } else { @burn_in.next_deadline() }
    if deadline is none and @processes.is_empty() { return }
    @display.refresh(@burn_in)
    wake_at = min(deadline else forever, @display.next_refresh() else forever)

    // A child is judged as of the time before its output was read. Otherwise a pause in this
    // program, as for Ctrl-Z, would look like silence from every child.
    @update_clock()
    polled_at = @stopwatch.now
    @listen((wake_at - polled_at).clamp(shortest_wait, longest_wait))
    if has_been_interrupted() { return }
    @end_durations()
    @check_children(polled_at)
  }
}

// Kills any children that are left, and waits for their exits. One that's cut short uses no
// attempt, but one that outlives its kill has to be listed, and known to the next run.
pub fn Runner.wind_down(edit self) {
  claim before Runner.take_event(_, known) { known is :certain }

  @update_clock()
  for node in 0..@burn_in.nodes.size {
    if @burn_in.nodes[node].phase is not :killing(_) { @processes.kill(node, @stopwatch.now) }
  }

  var interruption = Interruption.certain
  while not @processes.is_empty() {
    @processes.wait()
    @update_clock()
    while @take_event(edit interruption) is not none {}  // Only exits matter now.
  }
}

fn Runner.update_clock(edit self) {
  @stopwatch.update()
  @burn_in.advance(@stopwatch.now)
}

fn Runner.await_response(edit self, node: Size) {
  @update_clock()
  @burn_in.await_response(node)
}

// Returns whether it started a child.
fn Runner.start_next(edit self) -> Bool {
  // Each child needs an admission of its own.
  claim before exec.start(_, _) { last BurnIn.start_next returned some(_) }
  claim exec.start.calls.size <= 1

  // A child that has ended may be owed a restart, so no node is admitted until its exit is in.
  claim before BurnIn.start_next(_) { last Processes.has_unheard_exit returned false }

  // It runs the command of the node that was admitted, and is watched as that node's child.
  claim before Program.command(_, position, node) {
    last BurnIn.start_next returned some(admitted)
      and position == admitted
      and (old @burn_in.nodes).get(admitted) is some(was)
      and node.name == was.name
      and node.attempts == was.attempts
  }

  claim before exec.start(command, _) {
    last Program.command returned made and identical(command, made)
  }

  claim before Children<Size>.add(_, key) {
    last BurnIn.start_next returned some(admitted) and key == admitted
  }

  // An admission is taken back exactly if that node's child didn't start.
  claim before BurnIn.undo_start(_, node) {
    last BurnIn.start_next returned some(admitted)
      and node == admitted
      and not exec.start returned :started(_)
  }

  claim after exec.start returned :not_runnable { BurnIn.undo_start called }
  claim after exec.start returned :failed(_) { BurnIn.undo_start called }

  @update_clock()
  if @processes.has_unheard_exit() { return false }
  node = @burn_in.start_next() else return false
  @processes.start(node, @program.command(node, @burn_in.nodes[node])) catch e {
    @burn_in.undo_start(node)
    @log(node, :not_started(e.reason))
    return false
  }

  @log(node, :started)
  @await_response(node)
  true
}

// Waits for up to `limit` for news of the children, and acts on it.
fn Runner.listen(edit self, limit: Duration) {
  // A child's standard output is a sign of life, and nothing else is.
  claim before BurnIn.hear(_, node) {
    last Children<Size>.next returned some(:output(source, _)) and source == node
  }

  claim after Children<Size>.next returned some(:output(node, _)) { BurnIn.hear(_, node) called }

  // An exit is left out exactly if the run has been interrupted, and that cut the child short.
  claim before BurnIn.cut_short(_, _) { last has_been_interrupted returned true }
  claim before BurnIn.end_attempt(rack, node, status) {
    last has_been_interrupted returned false
      or (rack.nodes.get(node) is some(ended) and not ended.is_cut_short(status))
  }

  tasks.limit_waits(limit, () => @processes.wait())
  @update_clock()
  holdup = @stopwatch.end_round()
  var writers = Set<Size>(), interruption = Interruption.not_awaited
  while not has_been_interrupted() and @take_event(edit interruption) is some(event) {
    if event is :output(node, _) | :error(node, _) { writers.add(node) }
    match event {
      :output(node, _) => if @burn_in.hear(node) is some(until) { @log(node, :surging(until)) }
      :error(node, bytes) => @processes.keep_errors(node, bytes)
      :exited(_, _) | :writable(_) => {}
    }
  }

  if holdup is some(held_up) { @excuse_writers(writers, held_up) }
}

// Returns the children's next event. If that's an exit, it has been dealt with.
fn Runner.take_event(edit self, edit interruption: Interruption) -> Event<Size>? {
  // Each report of an exit is checked, for its own node and with its own status.
  claim after Children<Size>.next returned some(:exited(node, _)) {
    Processes.remove_if_gone(_, node) called
  }

  claim before Processes.remove_if_gone(_, node, status) {
    last Children<Size>.next returned some(:exited(source, run))
      and source == node
      and status == status_of(run)
  }

  // A child that has gone either uses up an attempt or was cut short, and no exit is made up.
  claim after Processes.remove_if_gone(_, node) returned some(_) {
    BurnIn.end_attempt(_, node) called or BurnIn.cut_short(_, node) called
  }

  claim before BurnIn.end_attempt(_, node, status) {
    last Processes.remove_if_gone(_, source) returned some(exit)
      and source == node
      and status == exit.status
  }

  claim before BurnIn.cut_short(rack, node) {
    last Processes.remove_if_gone(_, source) returned some(exit)
      and source == node
      and rack.nodes.get(node) is some(ended)
      and ended.is_cut_short(exit.status)
  }

  // Once an interruption is certain, it stays so, and no child that it cut short uses an attempt.
  claim (interruption is :certain) == (old interruption is :certain)
  claim before BurnIn.end_attempt(rack, node, status) {
    if old interruption is :certain {
      rack.nodes.get(node) is some(ended) and not ended.is_cut_short(status)
    }
  }

  event = try @processes.next()
  :exited(node, run) = event else return event
  gone = @processes.remove_if_gone(node, status_of(run), edit @stopwatch)
  @burn_in.advance(@stopwatch.now)
  exit = gone else return event
  if @burn_in.nodes[node].is_cut_short(exit.status) and interruption.has_come() {
    @burn_in.cut_short(node)
  } else {
    @record_attempt(node, exit)
  }

  event
}

fn Runner.record_attempt(edit self, node: Size, exit: Exit) {
  // Each child's end is saved before it's logged.
  claim before Runner.save(_) { BurnIn.end_attempt called }
  claim Runner.save called
  claim before Runner.log(_, _, _) { Runner.save called }

  @burn_in.end_attempt(node, exit.status)
  @save() catch e { @log(node, :not_saved(e.unquoted())) }
  @log(node, :ended(exit.last_error))
}

// A child that wrote anything during a holdup may have been blocked on a full pipe. What it wrote
// has either just been read, or is still waiting.
fn Runner.excuse_writers(edit self, just_read: Set<Size>, held_up: Duration) {
  for node in 0..@burn_in.nodes.size {
    if not @burn_in.nodes[node].phase.has_child() { continue }
    if just_read.has(node)
        or @processes.peek(node, :output) is :has_unread
        or @processes.peek(node, :error) is :has_unread {
      @burn_in.excuse(node, held_up)
    }
  }
}

// Notes whose duration is over. All the output that has been read has to be heard first.
fn Runner.end_durations(edit self) {
  // A pipe is only called empty if that node's own was just seen to be.
  claim before BurnIn.end_duration(_, node, is_pipe_empty) {
    last Processes.peek(_, node, stream) returned seen
      and stream is :output
      and (seen is :empty) == is_pipe_empty
  }

  for node in 0..@burn_in.nodes.size {
    if @burn_in.nodes[node].is_time_up(@burn_in.schedule.now) {
      @burn_in.end_duration(node, is_pipe_empty: @processes.peek(node, :output) is :empty)
    }
  }
}

fn Runner.check_children(edit self, polled_at: Duration) {
  // A child is only judged if it's seen to be alive after `polled_at`.
  claim before BurnIn.check(_, node, alive_at) {
    alive_at == polled_at
      and last Children<Size>.child(_, key) returned some(child)
      and key == node
      and last Exec.has_ended(asked) returned false
      and asked == child
  }

  // No child is taken to be silent while it has output that this program hasn't read.
  claim before BurnIn.check(rack, node, alive_at) {
    if rack.nodes.get(node) is some(judged) and has_missed_deadline(judged, alive_at) {
      judged.phase is :finishing(_, _)
        or (last Processes.peek(_, node, stream) returned :empty and stream is :output)
    }
  }

  // Each order is carried out, and only a hung child is killed.
  claim before Children<Size>.stop(_, key) {
    last BurnIn.check(_, node) returned some(:kill) and key == node
  }

  claim after BurnIn.check(_, node) returned some(:kill) { Children<Size>.stop(_, node) called }
  claim after BurnIn.check(_, node) returned some(:ask_to_exit) {
    Exec.signal(_, :term) called and BurnIn.await_response(_, node) called
  }

  for node in 0..@burn_in.nodes.size {
    if not (@burn_in.nodes[node].next_check() is some(due) and due <= polled_at) { continue }

    // One wait may not reach every child that has output, as when it has piled up during a pause.
    if @burn_in.nodes[node].has_gone_quiet(polled_at)
        and @processes.peek(node, :output) is not :empty {
      continue
    }

    // A child that has already ended may not have run the full duration. Its exit is on its way.
    if not @processes.is_alive(node) { continue }

    @update_clock()
    match @burn_in.check(node, polled_at) {
      some(:ask_to_exit) => {
        @processes.ask_to_exit(node)
        @await_response(node)
      }
      some(:kill) => {
        @processes.kill(node, @stopwatch.now)
        @log(node, :hung)
      }
      none => {}
    }
  }
}

fn Runner.log(edit self, node: Size, entry: journal.Entry) {
  @display.erase()
  journal.record(@burn_in, node, entry)
}
