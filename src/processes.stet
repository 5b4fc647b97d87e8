// The stress children as processes: starting and killing them, looking at their pipes, and making
// sure that one has really gone. Each is known by its node's position in the rack.
import children { Children, Event }
import exec
import tasks
import ./nodes { Status }
import ./stopwatch { Stopwatch, shortest_wait }

pub type Processes {
  // They get no input, so they need no room to queue it.
  children: Children<Size> = Children<Size>.new(max_queued_bytes: 0),
  // Each child has one, from `start` until `remove_if_gone`.
  notes: Map<Size, Note> = Map(),
}

type Note {
  pid: Int,
  killed_at: Duration? = none,
  is_adopted: Bool = false,  // It has outlived a kill, and is now watched directly.
  errors: List<u8> = [],     // The end of what it has written to standard error.
}

pub data NotStarted { reason: Text }

// How a child ended, and the last line that it wrote to standard error.
pub data Exit { status: Status, last_error: Text }

const kept_error_bytes = 200
const time_to_die = 10s  // A child that's still there this long after its kill is given up on.

// By default an exit isn't reported until the child's output is closed, which is never if a process
// outside its tree keeps it open.
const stop_options = exec.StopOptions { read_after: 200ms, after_kill: time_to_die }

pub fn Processes.new() -> Processes { Processes {} }

pub fn Processes.start(edit self, node: Size, command: Command) {
  // A child is only started if `adopt_if_alive` would find it, should it outlive its kill.
  claim before exec.start(_, _) { Exec.adopt_orphans returned :done }

  // Each child that's started is watched.
  claim after exec.start returned :started(_) { Children<Size>.add called }

  // In a tree, the child's exit isn't reported until all that it started is gone too.
  options = exec.Start { output: :pipe, error: :pipe, group: :tree(0s) }
  started: exec.StartResult = match Exec.adopt_orphans() {
    :done => exec.start(command, options)
    :failed(cause) => :failed(cause)
  }

  match take started {
    :started(child) => {
      @notes[node] = Note { pid: Exec.pid(child) }
      @watch(node, take child, stop_options)
    }
    :not_runnable => fail NotStarted { reason: "it isn't a program" }
    :failed(cause) => fail NotStarted { reason: "{cause}" }
  }
}

fn Processes.watch(edit self, node: Size, take child: exec.Child, options: exec.StopOptions) {
  if not @children.add(node, :started(child), stop: options) {
    panic("a node has one child at a time")
  }
}

// Whether no child is left, and every event has been taken.
pub fn Processes.is_empty(self) -> Bool { @children.is_empty() }

// Reads the children's pipes until there's an event for `next`.
pub fn Processes.wait(edit self) { @children.wait() }

// An `exited` event is only a report, which `remove_if_gone` has to check.
pub fn Processes.next(edit self) -> Event<Size>? { @children.next() }

pub fn Processes.keep_errors(edit self, node: Size, bytes: [u8]) {
  edit note = @notes.get(node) else panic("each child has a note")
  note.errors.extend(bytes.last_items(kept_error_bytes))
  note.errors = copy note.errors.last_items(kept_error_bytes)
}

// Whether some child has ended, though `wait` hasn't found that yet.
pub fn Processes.has_unheard_exit(self) -> Bool {
  for node, _ in @notes {
    if @children.child(node) is some(child) and Exec.has_ended(child) { return true }
  }

  false
}

pub fn Processes.is_alive(self, node: Size) -> Bool {
  @children.child(node) is some(child) and not Exec.has_ended(child)
}

// What a look at a child's pipe shows. A pipe that's gone, as it may be once the child has ended,
// isn't known to be empty, and nor is it known to have anything in it.
pub type Pipe = empty | has_unread | gone

pub fn Processes.peek(self, node: Size, stream: exec.Stream) -> Pipe {
  // A pipe is only called empty if that very one was just seen to be.
  claim if result is :empty {
    last Children<Size>.child(_, key) returned some(child)
      and key == node
      and last Exec.stream(owner, asked) returned some(pipe)
      and owner == child
      and asked == stream
      and last Net.peek(peeked) returned seen
      and peeked == pipe
      and seen is not :has_input
  }

  child = @children.child(node) else return :gone
  pipe = Exec.stream(child, stream) else return :gone
  if Net.peek(pipe) is :has_input { :has_unread } else { :empty }
}

pub fn Processes.ask_to_exit(self, node: Size) {
  child = @children.child(node) else panic("it was just seen to be alive")

  // If the signal can't be sent, the child won't exit, and is then killed as hung.
  _ = Exec.signal(child, :term, false)
}

// Does nothing if the node has no child.
pub fn Processes.kill(edit self, node: Size, now: Duration) {
  if edit @notes.get(node) is some(note) { note.killed_at = now }
  @children.stop(node)
}

// `stop_result` is how a child ended after it was told to stop. That can be an ordinary exit, if it
// came just ahead of the kill.
pub fn status_of(run: exec.RunResult) -> Status {
  // An exit is only called unseen if neither field has one.
  claim (result is :never_exited)
    == (run.status is not :exited(_) | :killed(_)
      and run.stop_result is not some(:exited(_) | :killed(_)))

  // Otherwise it's reported as it was seen.
  claim match result {
    :exited(code) => run.status == :exited(code) or run.stop_result == :exited(code)
    :killed(signal) => run.status == :killed(signal) or run.stop_result == :killed(signal)
    :never_exited => true
  }

  match (run.status, run.stop_result) {
    (:exited(code), _) | (_, some(:exited(code))) => :exited(code)
    (:killed(signal), _) | (_, some(:killed(signal))) => :killed(signal)
    else => :never_exited
  }
}

// Checks a report that a child has ended. Returns none if it's still there, and will be reported
// again. Checking can take time, so this may update the stopwatch.
pub fn Processes.remove_if_gone(
  edit self,
  node: Size,
  reported: Status,
  edit stopwatch: Stopwatch,
) -> Exit? {
  // The first report of a kill only stands if the child's own process is gone.
  claim if result is some(exit)
      and exit.status is :killed(_)
      and (old @notes).get(node) is some(note)
      and not note.is_adopted {
    last Exec.take_adopted(pid) returned :failed(:missing) and pid == note.pid
  }

  // No status is made up, and a child that's still there goes on being watched as this node's.
  claim match result {
    some(exit) =>
      exit.status == reported or (reported is :killed(_) and exit.status is :never_exited)
    none => any Children<Size>.add(_, key) returned true { key == node }
  }

  note = @notes.get(node) else panic("each child has a note")
  var status = reported
  if reported is :killed(_) and not note.is_adopted {
    match @adopt_if_alive(node, note, edit stopwatch) {
      :adopted => {
        @notes[node] = Note { ..note, is_adopted: true }
        return none
      }
      :gone => {}
      :unknown => status = :never_exited  // It may still be there.
    }
  }

  errors = note.errors.utf8_lossy()
  _ = @notes.swap_remove(node)
  Exit { status, last_error: errors.trim().lines().last() else "" }
}

type Adoption = adopted | gone | unknown

// The helper that watches a tree only waits a second for a child that it has killed. Then it
// reports the kill and exits, which leaves the child to this program. So a kill is checked by
// trying to adopt the child. One that's adopted is watched directly, and its next report is true.
fn Processes.adopt_if_alive(
  edit self,
  node: Size,
  note: Note,
  edit stopwatch: Stopwatch,
) -> Adoption {
  deadline = (note.killed_at else stopwatch.now) + time_to_die
  loop {
    stopwatch.update()
    time_left = deadline - stopwatch.now
    match take Exec.take_adopted(note.pid) {
      :ok(child) => {
        @watch(node, take child, exec.StopOptions { after_kill: max(time_left, shortest_wait) })
        @children.stop(node)
        return :adopted
      }
      :failed(:missing) => return :gone
      :failed(_) if time_left <= 0s => return :unknown
      :failed(_) => _ = tasks.uncanceled(forever, () => tasks.sleep(shortest_wait))
    }
  }
}
