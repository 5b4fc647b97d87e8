// The event loop. It starts, watches and stops the children, as the BurnIn decides.
import children { Children }
import exec
import tasks
import ./burn_in { BurnIn }
import ./display { Display }
import ./journal
import ./nodes { Node, Status, has_missed_deadline }
import ./programs { Program }
import ./record { Record }
import ./record_file { RecordFile }
import ./stopwatch { Stopwatch, longest_wait, shortest_wait }

pub type Runner {
  burn_in: BurnIn,
  program: Program,
  record: RecordFile?,
  display: Display,
  stopwatch: Stopwatch,
  // They get no input, so they need no room to queue it.
  children: Children<Size> = Children<Size>.new(max_queued_bytes: 0),
  // The end of what each child has written to standard error, which is logged if it fails.
  errors: Map<Size, List<u8>> = Map(),
  // The children whose exits haven't been reported yet.
  processes: Map<Size, ChildProcess> = Map(),
}

type ChildProcess { pid: Int, killed_at: Duration? = none }

const signal_lag = 20ms  // A signal can be noticed later than an exit that it came with.
const kept_error_bytes = 200
const time_to_die = 10s  // A child that's still there this long after its kill is given up on.

// By default an exit isn't reported until the child's output is closed, which is never if a process
// outside its tree keeps it open.
const stop_options = exec.StopOptions { read_after: 200ms, after_kill: time_to_die }

pub fn Runner.new(
  take burn_in: BurnIn,
  program: Program,
  take record: RecordFile? = none,
) -> Runner {
  claim (result.record is none) == (old record is none)

  Runner {
    burn_in: take burn_in,
    program,
    record: take record,
    display: Display.new(),
    stopwatch: Stopwatch.new(),
  }
}

// Saves every node's history and duration, if the run has a record.
pub fn Runner.save(edit self) {
  claim if @record is not none { RecordFile.save called }
  claim before RecordFile.save(_, saved) {
    saved.entries.map(entry => entry.name) == (old @burn_in.nodes).map(node => node.name)
      and saved.entries.map(entry => entry.history)
        == (old @burn_in.nodes).map(node => node.history())
      and saved.rules == old @burn_in.rules
      and saved.entries.map(entry => saved.rules.for_node(entry.duration))
        == (old @burn_in.nodes).map(node => node.rules)
  }

  if edit @record is some(file) {
    file.save(Record.of(@burn_in.rules, @burn_in.nodes, @program.as_typed()))
  }
}

// Kills any children that are left, and returns what became of each node.
pub fn Runner.finish(take self) -> List<Node> {
  claim result == old @burn_in.nodes

  @display.erase()
  @children.stop_all()
  (take @burn_in).finish()
}

// Returns when nothing more can happen, or the task is canceled.
pub fn Runner.run(edit self) {
  // No child is started once an interruption has been noticed.
  claim before Runner.start_next(_) { last has_been_interrupted returned false }

  while not has_been_interrupted() {
    // Starting a child takes time, so the others are heard between one start and the next.
    has_started = @start_next()
    deadline = if has_started { @burn_in.schedule.now } else { @burn_in.next_deadline() }
    if deadline is none and @children.is_empty() { return }
    @display.refresh(@burn_in)
    wake_at = min(deadline else forever, @display.next_refresh() else forever)

    // A child is judged as of the time before its output was read. Otherwise a pause in this
    // program, as for Ctrl-Z, would look like silence from every child.
    @update_clock()
    polled_at = @stopwatch.now
    @listen((wake_at - polled_at).clamp(shortest_wait, longest_wait))
    if has_been_interrupted() { return }
    @end_durations()
    @check_children(polled_at)
  }
}

// The claims can't name `tasks.is_canceled` itself.
fn has_been_interrupted() -> Bool { tasks.is_canceled() }

// Kills any children that are left, and waits for their exits. One that's cut short uses no
// attempt, but one that outlives its kill has to be listed, and known to the next run.
pub fn Runner.wind_down(edit self) {
  claim before BurnIn.cut_short(rack, node) {
    last Runner.confirm_exit(_, source) returned some(status)
      and source == node
      and rack.nodes.get(node) is some(ended)
      and ended.is_cut_short(status)
  }

  claim before BurnIn.end_attempt(rack, node, status) {
    last Runner.confirm_exit(_, source) returned some(confirmed)
      and source == node
      and status == confirmed
      and rack.nodes.get(node) is some(ended)
      and not ended.is_cut_short(status)
  }

  claim before Runner.confirm_exit(_, node, status) {
    last Children<Size>.next returned some(:exited(source, run))
      and source == node
      and status == status_of(run)
  }

  claim after Children<Size>.next returned some(:exited(node, _)) {
    Runner.confirm_exit(_, node) called
  }

  claim after Runner.confirm_exit(_, node) returned some(_) {
    BurnIn.end_attempt(_, node) called or BurnIn.cut_short(_, node) called
  }

  @update_clock()
  for node in 0..@burn_in.nodes.size {
    if @burn_in.nodes[node].phase is not :killing(_) { @kill(node) }
  }

  while not @children.is_empty() {
    @children.wait()
    @update_clock()
    while @children.next() is some(event) {
      :exited(node, run) = event else continue
      status = @confirm_exit(node, status_of(run)) else continue
      @take_exit(node, status, is_interrupted: true)
    }
  }
}

fn Runner.update_clock(edit self) {
  @stopwatch.update()
  @burn_in.advance(@stopwatch.now)
}

fn Runner.await_response(edit self, node: Size) {
  @update_clock()
  @burn_in.await_response(node)
}

fn Runner.has_unheard_exit(self) -> Bool {
  for node in 0..@burn_in.nodes.size {
    if @children.child(node) is some(child) and Exec.has_ended(child) { return true }
  }

  false
}

// Returns whether it started a child.
fn Runner.start_next(edit self) -> Bool {
  // Each child needs an admission of its own.
  claim before exec.start(_, _) { last BurnIn.start_next returned some(_) }
  claim exec.start.calls.size <= 1

  // A child is only started if `confirm_exit` would find it, should it outlive its kill.
  claim before exec.start(_, _) { Exec.adopt_orphans returned :done }

  // A child that has ended may be owed a restart, so no node is admitted until its exit is in.
  claim before BurnIn.start_next(_) { last Runner.has_unheard_exit returned false }

  // It runs the command of the node that was admitted, and is watched as that node's child.
  claim before Program.command(_, position, node) {
    last BurnIn.start_next returned some(admitted)
      and position == admitted
      and (old @burn_in.nodes).get(admitted) is some(was)
      and node.name == was.name
      and node.attempts == was.attempts
  }

  claim before exec.start(command, _) {
    last Program.command returned made and identical(command, made)
  }

  claim before Children<Size>.add(_, key) {
    last BurnIn.start_next returned some(admitted) and key == admitted
  }

  claim after exec.start returned :started(_) { Children<Size>.add called }

  // An admission is taken back exactly if that node's child didn't start.
  claim before BurnIn.undo_start(_, node) {
    last BurnIn.start_next returned some(admitted)
      and node == admitted
      and not exec.start returned :started(_)
  }

  claim after exec.start returned :not_runnable { BurnIn.undo_start called }
  claim after exec.start returned :failed(_) { BurnIn.undo_start called }

  @update_clock()
  if @has_unheard_exit() { return false }
  node = @burn_in.start_next() else return false

  // In a tree, the child's exit isn't reported until all that it started is gone too.
  options = exec.Start { output: :pipe, error: :pipe, group: :tree(0s) }
  started: exec.StartResult = match Exec.adopt_orphans() {
    :done => exec.start(@program.command(node, @burn_in.nodes[node]), options)
    :failed(cause) => :failed(cause)
  }

  reason: Text = match take started {
    :started(child) => {
      @processes[node] = ChildProcess { pid: Exec.pid(child) }
      @log(node, :started)
      @watch(node, take child, stop_options)
      @await_response(node)
      return true
    }
    :not_runnable => "it isn't a program"
    :failed(cause) => "{cause}"
  }

  @burn_in.undo_start(node)
  @log(node, :not_started(reason))
  false
}

// Waits for up to `limit` for news of the children, and acts on it.
fn Runner.listen(edit self, limit: Duration) {
  // A child's standard output is a sign of life, and nothing else is.
  claim before BurnIn.hear(_, node) {
    last Children<Size>.next returned some(:output(source, _)) and source == node
  }

  claim after Children<Size>.next returned some(:output(node, _)) { BurnIn.hear(_, node) called }

  // Each exit is recorded for its own node, with its own status, and none is made up.
  claim before Runner.confirm_exit(_, node, status) {
    last Children<Size>.next returned some(:exited(source, run))
      and source == node
      and status == status_of(run)
  }

  claim before BurnIn.end_attempt(_, node, status) {
    last Runner.confirm_exit(_, source) returned some(confirmed)
      and source == node
      and status == confirmed
  }

  claim after Children<Size>.next returned some(:exited(node, _)) {
    Runner.confirm_exit(_, node) called
  }

  claim after Runner.confirm_exit(_, node) returned some(_) {
    BurnIn.end_attempt(_, node) called or BurnIn.cut_short(_, node) called
  }

  // An exit is left out exactly if the run has been interrupted, and that cut the child short.
  claim before BurnIn.end_attempt(rack, node, status) {
    last has_been_interrupted returned false
      or (rack.nodes.get(node) is some(ended) and not ended.is_cut_short(status))
  }

  claim before BurnIn.cut_short(rack, node) {
    last has_been_interrupted returned true
      and last Runner.confirm_exit(_, source) returned some(status)
      and source == node
      and rack.nodes.get(node) is some(ended)
      and ended.is_cut_short(status)
  }

  tasks.limit_waits(limit, () => @children.wait())
  @update_clock()
  holdup = @stopwatch.end_round()
  var writers = Set<Size>(), has_awaited_signal = false
  while not has_been_interrupted() and @children.next() is some(event) {
    if event is :output(node, _) | :error(node, _) { writers.add(node) }
    match event {
      :output(node, _) => if @burn_in.hear(node) is some(until) { @log(node, :surging(until)) }
      :exited(node, run) => if @confirm_exit(node, status_of(run)) is some(status) {
        // A shutdown may have ended the child, and be about to reach this program.
        if @burn_in.nodes[node].is_cut_short(status) and not has_awaited_signal {
          _ = tasks.sleep(signal_lag)
          has_awaited_signal = true
        }

        @take_exit(node, status, is_interrupted: has_been_interrupted())
      }
      :error(node, bytes) => {
        edit kept = @errors.get_or_insert(node, [])
        kept = copy (kept + bytes).last_items(kept_error_bytes)
      }
      :writable(_) => {}
    }
  }

  if holdup is some(held_up) { @excuse_writers(writers, held_up) }
}

// A child that wrote anything during a holdup may have been blocked on a full pipe. What it wrote
// has either just been read, or is still waiting.
fn Runner.excuse_writers(edit self, just_read: Set<Size>, held_up: Duration) {
  for node in 0..@burn_in.nodes.size {
    child = @children.child(node) else continue
    if just_read.has(node) or has_unread(child, :output) or has_unread(child, :error) {
      @burn_in.excuse(node, held_up)
    }
  }
}

fn has_unread(child: exec.ChildId, stream: exec.Stream) -> Bool {
  Exec.stream(child, stream) is some(pipe) and Net.peek(pipe) is :has_input
}

// Notes whose duration is over. All the output that has been read has to be heard first.
fn Runner.end_durations(edit self) {
  // A pipe is only called empty if that node's own was just seen to be.
  claim before BurnIn.end_duration(_, node, is_pipe_empty) {
    last Runner.is_pipe_empty(_, node) returned seen and seen == is_pipe_empty
  }

  for node in 0..@burn_in.nodes.size {
    if @burn_in.nodes[node].is_time_up(@burn_in.schedule.now) {
      @burn_in.end_duration(node, @is_pipe_empty(node))
    }
  }
}

// Whether the node's child is seen to have no standard output waiting to be read. If it has ended,
// its pipe may be gone.
fn Runner.is_pipe_empty(self, node: Size) -> Bool {
  claim if result {
    last Children<Size>.child(_, key) returned some(child)
      and key == node
      and last Exec.stream(owner, stream) returned some(pipe)
      and owner == child
      and stream is :output
      and last Net.peek(peeked) returned seen
      and peeked == pipe
      and seen is not :has_input
  }

  child = @children.child(node) else return false
  Exec.stream(child, :output) is some(pipe) and Net.peek(pipe) is not :has_input
}

// `stop_result` is how a child ended after it was told to stop. That can be an ordinary exit, if it
// came just ahead of the kill.
fn status_of(run: exec.RunResult) -> Status {
  // An exit is only called unseen if neither field has one.
  claim (result is :never_exited)
    == (run.status is not :exited(_) | :killed(_)
      and run.stop_result is not some(:exited(_) | :killed(_)))

  // Otherwise it's reported as it was seen.
  claim match result {
    :exited(code) => run.status == :exited(code) or run.stop_result == :exited(code)
    :killed(signal) => run.status == :killed(signal) or run.stop_result == :killed(signal)
    :never_exited => true
  }

  match (run.status, run.stop_result) {
    (:exited(code), _) | (_, some(:exited(code))) => :exited(code)
    (:killed(signal), _) | (_, some(:killed(signal))) => :killed(signal)
    else => :never_exited
  }
}

fn Runner.kill(edit self, node: Size) {
  if edit @processes.get(node) is some(process) { process.killed_at = @burn_in.schedule.now }
  @children.stop(node)
}

// Returns how the child ended, or none if it's still there, and will be reported again.
//
// The helper that watches a tree only waits a second for a child that it has killed. Then it
// reports the kill and exits, which leaves the child to this program. So a kill is checked by
// trying to adopt the child. One that's adopted is watched directly, and its next report is true.
fn Runner.confirm_exit(edit self, node: Size, reported: Status) -> Status? {
  // The helper's report of a kill only stands if the child's own process is gone.
  claim if result is some(:killed(_)) and (old @processes).get(node) is some(process) {
    last Exec.take_adopted(pid) returned :failed(:missing) and pid == process.pid
  }

  // No status is made up, and a child that's still there goes on being watched as this node's.
  claim match result {
    some(status) => status == reported or (reported is :killed(_) and status is :never_exited)
    none => any Children<Size>.add(_, key) returned true { key == node }
  }

  process = @processes.swap_remove(node) else return reported
  if reported is not :killed(_) { return reported }
  deadline = (process.killed_at else @burn_in.schedule.now) + time_to_die
  loop {
    @update_clock()
    time_left = deadline - @stopwatch.now
    match take Exec.take_adopted(process.pid) {
      :ok(child) => {
        @watch(node, take child, exec.StopOptions { after_kill: max(time_left, shortest_wait) })
        @children.stop(node)
        return none
      }
      :failed(:missing) => return reported
      :failed(_) if time_left <= 0s => return Status.never_exited  // It may still be there.
      :failed(_) => _ = tasks.uncanceled(forever, () => tasks.sleep(shortest_wait))
    }
  }
}

fn Runner.watch(edit self, node: Size, take child: exec.Child, options: exec.StopOptions) {
  if not @children.add(node, :started(child), stop: options) {
    panic("a node has one child at a time")
  }
}

fn Runner.take_exit(edit self, node: Size, status: Status, is_interrupted: Bool) {
  if is_interrupted and @burn_in.nodes[node].is_cut_short(status) {
    @burn_in.cut_short(node)
  } else {
    @end_attempt(node, status)
  }
}

fn Runner.end_attempt(edit self, node: Size, status: Status) {
  // Each child's end is saved before it's logged.
  claim before Runner.save(_) { BurnIn.end_attempt called }
  claim Runner.save called
  claim before Runner.log(_, _, _) { Runner.save called }

  @burn_in.end_attempt(node, status)
  @save() catch e { @log(node, :not_saved(e.unquoted())) }
  errors = (@errors.swap_remove(node) else []).utf8_lossy()
  @log(node, :ended(errors.trim().lines().last() else ""))
}

fn Runner.check_children(edit self, polled_at: Duration) {
  // A child is only judged if it's seen to be alive after `polled_at`.
  claim before BurnIn.check(_, node, alive_at) {
    alive_at == polled_at
      and last Children<Size>.child(_, key) returned some(child)
      and key == node
      and last Exec.has_ended(asked) returned false
      and asked == child
  }

  // No child is taken to be silent while it has output that this program hasn't read.
  claim before BurnIn.check(rack, node, alive_at) {
    if rack.nodes.get(node) is some(judged) and has_missed_deadline(judged, alive_at) {
      judged.phase is :finishing(_, _) or last Runner.is_pipe_empty(_, node) returned true
    }
  }

  // Each order is carried out, and only a hung child is killed.
  claim before Children<Size>.stop(_, key) {
    last BurnIn.check(_, node) returned some(:kill) and key == node
  }

  claim after BurnIn.check(_, node) returned some(:kill) { Children<Size>.stop(_, node) called }
  claim after BurnIn.check(_, node) returned some(:ask_to_exit) {
    Exec.signal(_, :term) called and BurnIn.await_response(_, node) called
  }

  for node in 0..@burn_in.nodes.size {
    if not (@burn_in.nodes[node].next_check() is some(due) and due <= polled_at) { continue }

    // One wait may not reach every child that has output, as when it has piled up during a pause.
    if @burn_in.nodes[node].has_gone_quiet(polled_at) and not @is_pipe_empty(node) { continue }

    // A child that has already ended may not have run the full duration. Its exit is on its way.
    child = @children.child(node) else continue
    if Exec.has_ended(child) { continue }

    @update_clock()
    match @burn_in.check(node, polled_at) {
      some(:ask_to_exit) => {
        // If the signal can't be sent, the child won't exit, and is then killed as hung.
        _ = Exec.signal(child, :term, false)
        @await_response(node)
      }
      some(:kill) => {
        @kill(node)
        @log(node, :hung)
      }
      none => {}
    }
  }
}

fn Runner.log(edit self, node: Size, entry: journal.Entry) {
  @display.erase()
  journal.record(@burn_in, node, entry)
}
