// One node's burn-in: when its child has hung or run long enough, and what each exit means.

pub type Period = Duration where it > 0s, "has to be above zero"

pub data Rules { duration: Duration, restarts: Size, hang_after: Duration }
  where duration > 0s and hang_after > 0s

// The rack's rules, as they apply to a node that may have a duration of its own.
pub fn Rules.for_node(self, own_duration: Period?) -> Rules {
  claim result.duration == if own_duration is some(own) { own } else { @duration }
  claim result.restarts == @restarts and result.hang_after == @hang_after

  Rules { ..self, duration: own_duration else @duration }
}

// A `deadline` is when the child counts as hung, and has no bearing on the burn-in that it earns.
pub type Phase =
  | waiting
  | starting(deadline: Duration)  // The child hasn't printed anything yet.
  | running(progress: Progress, deadline: Duration)
  | finishing(ran: Duration, deadline: Duration)  // It has been asked to exit.
  | killing(ran: Duration)
  | restarting
  | resuming  // It's owed a restart from an earlier run, so it holds no power yet.
  | passed
  | failed
  | stuck  // The child outlived its kill, so the node can't be restarted.

// The burn-in that a running child has earned. That counts from `since`, which `hear` moves later
// to leave out time that nobody was watching.
pub data Progress { since: Duration, heard_at: Duration, stage: Stage }

// How near a running child is to showing life after its full duration. Output doesn't say when it
// was printed, so whatever is in the child's pipe when the duration is seen to be over doesn't
// count.
pub type Stage =
  | under_way
  | clearing_pipe  // The duration is over, but the next read may be of older output.
  | awaiting_output
  | outlasted

// One read takes all that a pipe holds. Waiting to find it empty could take forever, if the child
// prints without a break.
table Stage.after_read(self) -> Stage {
  :under_way                     => :under_way
  :clearing_pipe                 => :awaiting_output
  :awaiting_output or :outlasted => :outlasted
}

pub table Phase.has_child(self) -> Bool {
  :starting(_) or :running(_, _) or :finishing(_, _) or :killing(_)    => true
  :waiting or :restarting or :resuming or :passed or :failed or :stuck => false
}

// Only a child that's yet to be killed has one.
fn Phase.deadline(self) -> Duration? {
  match self {
    :starting(deadline) | :running(_, deadline) | :finishing(_, deadline) => deadline
    :waiting | :killing(_) | :restarting | :resuming | :passed | :failed | :stuck => none
  }
}

fn Phase.with_deadline(self, deadline: Duration) -> Phase {
  match self {
    :starting(_) => :starting(deadline)
    :running(progress, _) => :running(progress, deadline)
    :finishing(ran, _) => :finishing(ran, deadline)
    :waiting | :killing(_) | :restarting | :resuming | :passed | :failed | :stuck => self
  }
}

pub spec fn differ_only_in_deadline(before: Phase, after: Phase) -> Bool {
  match before {
    :starting(_) => after is :starting(_)
    :running(progress, _) => after is :running(same, _) and same == progress
    :finishing(ran, _) => after is :finishing(same, _) and same == ran
    else => after == before
  }
}

pub type Status = exited(Int) | killed(Int) | never_exited
pub type Ending = full_duration | early | hung

// What became of one child.
pub data Attempt { ending: Ending, ran: Duration, status: Status }

pub spec fn is_clean_run(attempt: Attempt, duration: Duration) -> Bool {
  attempt.ending is :full_duration and attempt.ran >= duration and attempt.status is :exited(0)
}

// No other child follows one that passed, or one that may still be there.
spec fn is_final(attempt: Attempt, duration: Duration) -> Bool {
  is_clean_run(attempt, duration) or attempt.status is :never_exited
}

// All of a node that outlasts a run: its ended children, oldest first. Only those since its latest
// retest count toward its result and restarts.
pub data History { before_retest: List<Attempt> = [], attempts: List<Attempt> = [] }

pub fn History.retested(self) -> History { History { before_retest: @before_retest + @attempts } }

pub spec fn is_possible(history: History, rules: Rules) -> Bool {
  history.attempts.size <= rules.restarts + 1 and every at in 0..history.attempts.size - 1 {
    not is_final(history.attempts[at], rules.duration)
  }
}

fn Attempt.has_passed(self, rules: Rules) -> Bool {
  @ending is :full_duration and @ran >= rules.duration and @status is :exited(0)
}

// Whether runs under these rules could have left this history.
pub fn History.fits(self, rules: Rules) -> Bool {
  claim result == is_possible(self, rules)

  @attempts.size <= rules.restarts + 1
    and @attempts.first_items(max(@attempts.size - 1, 0))
      .all(attempt => not attempt.has_passed(rules) and attempt.status is not :never_exited)
}

pub fn History.is_stuck(self) -> Bool { @attempts.any(attempt => attempt.status is :never_exited) }

// The most burn-in that a child can be credited with, unless it prints again.
spec fn most_credit(phase: Phase, rules: Rules) -> Duration {
  match phase {
    :running(progress, _) => progress.heard_at + rules.hang_after - progress.since
    :finishing(ran, _) => ran
    else => 0s
  }
}

spec fn was_heard_after_duration(phase: Phase, rules: Rules) -> Bool {
  phase is :running(progress, _) and progress.heard_at >= progress.since + rules.duration
}

// What has to be done to a child.
pub type Order = ask_to_exit | kill

pub type Node {
  pub readonly name: Text,
  pub readonly rules: Rules,
  pub readonly phase: Phase = :waiting,
  pub readonly before_retest: List<Attempt> = [],
  pub readonly attempts: List<Attempt> = [],
  // How many of the attempts are from earlier runs.
  pub readonly inherited: Size = 0,
}
  // A node has passed exactly if one child ran the full duration and exited cleanly.
  claim (@phase is :passed) == @attempts.any(attempt => is_clean_run(attempt, @rules.duration))
  claim (@phase is :stuck) == @attempts.any(attempt => attempt.status is :never_exited)
  claim every at in 0..@attempts.size - 1 { not is_final(@attempts[at], @rules.duration) }
  claim if @phase is :finishing(ran, _) { ran >= @rules.duration }
  // A child is only asked to exit once it has been heard from after its full duration.
  claim every method {
    if @phase is :finishing(_, _) and old @phase is not :finishing(_, _) {
      was_heard_after_duration(old @phase, @rules)
    }
  }
  claim if @phase is :running(progress, _) and progress.stage is :outlasted {
    was_heard_after_duration(@phase, @rules)
  }
  // A running child always has at least `hang_after` from when it was last heard.
  claim if @phase is :running(progress, deadline) {
    deadline >= progress.heard_at + @rules.hang_after
  }
  // Nothing else changes a running child's progress or its deadline.
  claim every method except [hear, end_duration, excuse] {
    if @phase is :running(_, _) { @phase == old @phase }
  }
  // Burn-in time is earned by signs of life, and by no more than `hang_after` for each, however
  // late it's read.
  claim every method except [hear] {
    most_credit(@phase, @rules) <= max(most_credit(old @phase, @rules), 0s)
  }
  claim every method {
    most_credit(@phase, @rules) <= max(most_credit(old @phase, @rules), 0s) + @rules.hang_after
  }
  // It gets all of its restarts and no more, and a failed node has a status for each child.
  claim match @phase {
    :waiting => @attempts.size == 0
    :restarting | :resuming => 1 <= @attempts.size <= @rules.restarts
    :failed => @attempts.size == @rules.restarts + 1
    :passed | :stuck => 1 <= @attempts.size <= @rules.restarts + 1
    else => @attempts.size <= @rules.restarts
  }
  // Once a child has failed in this run, its node is restarting, and so keeps its power.
  claim @inherited <= @attempts.size and if @phase is :resuming { @attempts.size == @inherited }
  claim every method {
    @name == old @name and @rules == old @rules and @inherited == old @inherited
  }
  claim every method { @before_retest == old @before_retest }
  // Only `end_attempt` records a child's end, and only these three take a child away.
  claim every method except [end_attempt] { @attempts == old @attempts }
  claim every method except [end_attempt, undo_start, cut_short] {
    @phase.has_child() or @phase == old @phase
  }

// The node carries on from its history. Its result isn't stored, but follows from its children.
pub fn Node.new(name: Str, rules: Rules, history: History = History {}) -> Node {
  require history.fits(rules)
  claim result.name == name and result.rules == rules and result.history() == history
  claim result.phase is :waiting | :resuming | :passed | :failed | :stuck

  History { before_retest, attempts } = history
  phase: Phase = match attempts.last() {
    none => :waiting
    some(last) if last.has_passed(rules) => :passed
    some(last) if last.status is :never_exited => :stuck
    some(_) => if attempts.size <= rules.restarts { :resuming } else { :failed }
  }

  Node { name, rules, phase, before_retest, attempts, inherited: attempts.size }
}

pub fn Node.history(self) -> History {
  // A run can carry on from it, whenever it's taken.
  claim is_possible(result, @rules)
  claim result.before_retest == @before_retest and result.attempts == @attempts

  History { before_retest: @before_retest, attempts: @attempts }
}

// Stopping a run at any moment and carrying on gives a node no result that it didn't have, and
// takes none away. A node that has had a failure is still owed its restart.
pub proof fn result_is_kept(node: Node) {
  claim match Node.new(node.name, node.rules, node.history()).phase {
    :passed => node.phase is :passed
    :failed => node.phase is :failed
    :stuck => node.phase is :stuck
    :waiting => node.phase is not :passed | :failed | :stuck and node.attempts.size == 0
    :resuming => node.phase is not :passed | :failed | :stuck and node.attempts.size > 0
    else => false
  }
}

// How many children were started after the first.
pub fn Node.restarts(self) -> Int {
  claim 0 <= result <= @rules.restarts
  claim if @phase is :passed | :failed | :stuck { result == @attempts.size - 1 }

  if @phase is :waiting or @phase.has_child() { @attempts.size } else { @attempts.size - 1 }
}

// The node's latest child has failed in this run, and it may have another. The claims use this, and
// the code uses `is_owed_restart`. Keep them apart, or one slip would change both.
pub spec fn has_restart_coming(node: Node) -> Bool {
  failures = match node.phase {
    :restarting => node.attempts.size
    :killing(_) => node.attempts.size + 1
    else => return false
  }

  failures <= node.rules.restarts
}

// True from the moment of a failure in this run until the replacement starts.
pub fn Node.is_owed_restart(self) -> Bool {
  claim result == has_restart_coming(self)

  @phase is :restarting or (@phase is :killing(_) and @attempts.size < @rules.restarts)
}

pub fn Node.start(edit self, now: Duration) {
  require @phase is :waiting | :restarting | :resuming
  claim @phase == :starting(now + @rules.hang_after)

  @phase = :starting(now + @rules.hang_after)
}

// The child couldn't be started, so the node waits as it did before.
pub fn Node.undo_start(edit self) {
  require @phase is :starting(_)
  claim is_waiting_for_child(self)

  @phase = @phase_before_start()
}

// An interruption has ended the child, however long it had run. It's as if it had never started.
pub fn Node.cut_short(edit self) {
  require @phase.has_child()
  claim is_waiting_for_child(self)

  @phase = @phase_before_start()
}

// It's owed a restart if any of its children has failed, and keeps its power if that was in this
// run.
pub spec fn is_waiting_for_child(node: Node) -> Bool {
  node.phase is :waiting | :restarting | :resuming
    and (node.phase is :waiting) == (node.attempts.size == 0)
    and (node.phase is :restarting) == (node.attempts.size > node.inherited)
}

fn Node.phase_before_start(self) -> Phase {
  match @attempts.size {
    0 => :waiting
    ended => if ended == @inherited { :resuming } else { :restarting }
  }
}

// The child has just been started or asked to exit. Its time to respond counts from now, since this
// program may have been paused after it decided to do that.
pub fn Node.await_response(edit self, now: Duration) {
  claim @phase == match old @phase {
    :starting(_) => :starting(now + @rules.hang_after)
    :finishing(ran, _) => :finishing(ran, now + @rules.hang_after)
    else => old @phase
  }

  if @phase is :starting(_) | :finishing(_, _) {
    @phase = @phase.with_deadline(now + @rules.hang_after)
  }
}

// The child has printed something.
pub fn Node.hear(edit self, now: Duration) {
  // Each child's burn-in starts over, from when it's first heard.
  claim if old @phase is :starting(_) { @phase is :running(progress, _) and progress.since == now }

  // A child that's heard in time loses none of its burn-in.
  claim if old @phase is :running(before, _) and now < before.heard_at + @rules.hang_after {
    @phase is :running(progress, _) and progress.since == before.since
  }

  // Output puts off the deadline of a child that's at work, and does nothing for any other.
  claim if old @phase is :starting(_) | :running(_, _) {
    @phase is :running(progress, deadline)
      and progress.heard_at == now
      and deadline == now + @rules.hang_after
  } else {
    @phase == old @phase
  }

  // Output only shows life after the duration if the pipe has been cleared since that ended.
  claim if @phase is :running(progress, _) and progress.stage is not :under_way {
    old @phase is :running(before, _)
      and (before.stage is :awaiting_output | :outlasted
        or (before.stage is :clearing_pipe and progress.stage is :awaiting_output))
  }

  // The first such output is enough, if it's heard in time.
  claim if old @phase is :running(before, _) and before.stage is :awaiting_output | :outlasted {
    if now < before.heard_at + @rules.hang_after and now - before.since >= @rules.duration {
      @phase is :running(progress, _) and progress.stage is :outlasted
    }
  }

  heard = match @phase {
    :starting(_) => Progress { since: now, heard_at: now, stage: :under_way }
    :running(before, _) => before.after_output(now, @rules)
    else => return  // Printing doesn't excuse a child from exiting.
  }

  @phase = :running(heard, now + @rules.hang_after)
}

fn Progress.after_output(self, now: Duration, rules: Rules) -> Progress {
  // Output is only read late if this program was held up. So it may be old, and the child may have
  // hung or filled its pipe since. Its burn-in then carries on from where it was last heard.
  is_late = now >= @heard_at + rules.hang_after
  since = if is_late { now - (@heard_at - @since) } else { @since }
  stage: Stage = if now - since < rules.duration { :under_way } else { @stage.after_read() }
  Progress { since, heard_at: now, stage }
}

// This program was held up, and the child may have been blocked on a full pipe for all that time.
// It gets the time back to respond in, but isn't taken to have shown life.
pub fn Node.excuse(edit self, held_up: Duration, now: Duration) {
  claim differ_only_in_deadline(old @phase, @phase)

  // It gets back all of that time and no more, and has at most `hang_after` from now.
  claim every at: Duration {
    if has_missed_deadline(old self, at) and held_up >= 0s {
      has_missed_deadline(self, at + held_up)
        and has_missed_deadline(self, max(at, now + @rules.hang_after))
    }
  }

  claim every at: Duration {
    if has_missed_deadline(self, at) and 0s <= held_up <= at < now + @rules.hang_after {
      has_missed_deadline(old self, at - held_up)
    }
  }

  deadline = @phase.deadline() else return
  put_off = min(deadline + held_up, now + @rules.hang_after)
  if put_off > deadline { @phase = @phase.with_deadline(put_off) }
}

// The child's duration is over, and `end_duration` hasn't been told yet.
pub fn Node.is_time_up(self, now: Duration) -> Bool {
  @phase is :running(Progress { since, stage: :under_way, .. }, _)
    and now - since >= @rules.duration
}

// The child goes on running until it prints again. Its pipe has to be looked at after `now`.
pub fn Node.end_duration(edit self, now: Duration, is_pipe_empty: Bool) {
  require @is_time_up(now)
  claim old @phase is :running(before, deadline)
    and now - before.since >= @rules.duration
    and @phase == :running(
      Progress { ..before, stage: if is_pipe_empty { :awaiting_output } else { :clearing_pipe } },
      deadline,
    )

  :running(progress, deadline) = @phase else panic("its child is running")
  stage: Stage = if is_pipe_empty { :awaiting_output } else { :clearing_pipe }
  @phase = :running(Progress { ..progress, stage }, deadline)
}

// When the child's time is up or `check` will have an order, unless it's heard from first.
pub fn Node.next_check(self) -> Duration? {
  claim every at: Duration {
    if has_missed_deadline(self, at) or has_run_its_time(self, at) or @is_time_up(at) {
      result is some(due) and due <= at
    }
  }

  deadline = try @phase.deadline()
  match @phase {
    :running(Progress { since, stage: :under_way | :outlasted, .. }, _) =>
      min(since + @rules.duration, deadline)
    else => deadline
  }
}

pub spec fn has_missed_deadline(node: Node, at: Duration) -> Bool {
  match node.phase {
    :starting(deadline) | :running(_, deadline) | :finishing(_, deadline) => deadline <= at
    else => false
  }
}

pub spec fn has_run_its_time(node: Node, at: Duration) -> Bool {
  node.phase is :running(Progress { since, stage: :outlasted, .. }, _)
    and not has_missed_deadline(node, at)
    and at - since >= node.rules.duration
}

// Whether `check` would take the child to be hung, unless it's heard from first.
pub fn Node.has_gone_quiet(self, at: Duration) -> Bool {
  claim result == (has_missed_deadline(self, at) and @phase is not :finishing(_, _))

  @phase is not :finishing(_, _) and @phase.deadline() is some(deadline) and at >= deadline
}

// Judges a child that was still alive at `alive_at`, and whose output up to then has been heard.
pub fn Node.check(edit self, alive_at: Duration, now: Duration) -> Order? {
  claim (result is some(:kill)) == has_missed_deadline(old self, alive_at)
  claim (result is some(:ask_to_exit)) == has_run_its_time(old self, alive_at)
  claim match result {
    some(:kill) => @phase is :killing(_)
    some(:ask_to_exit) => @phase is :finishing(_, _)
    none => @phase == old @phase
  }

  has_hung = alive_at >= try @phase.deadline()
  match @phase {
    :starting(_) if has_hung => @phase = :killing(0s)
    :finishing(ran, _) if has_hung => @phase = :killing(ran)
    :running(progress, _) if has_hung => @phase = :killing(alive_at - progress.since)
    :running(Progress { since, heard_at, stage: :outlasted }, _)
        if alive_at - since >= @rules.duration => {
      ran = min(alive_at, heard_at + @rules.hang_after) - since
      @phase = :finishing(ran, now + @rules.hang_after)
      return :ask_to_exit
    }
    else => return none
  }

  :kill
}

// Whether an exit that's seen after the run was interrupted is put down to that. The status can't
// tell, since a shutdown signals the children too, and they may answer with any code.
pub fn Node.is_cut_short(self, status: Status) -> Bool {
  // A child that may still be there is never forgotten, and nor is a hang or an earned pass.
  claim if status is :never_exited or @phase is :killing(_) { not result }
  claim if @phase is :finishing(_, _) and status is :exited(0) { not result }

  // An interruption never fails a child that was at work, so long as it can be killed.
  claim if @phase is :starting(_) | :running(_, _) | :finishing(_, _) and not result {
    status is :never_exited or (@phase is :finishing(_, _) and status is :exited(0))
  }

  match (@phase, status) {
    (_, :never_exited) | (:killing(_), _) | (:finishing(_, _), :exited(0)) => false
    else => true
  }
}

pub fn Node.end_attempt(edit self, status: Status, now: Duration) {
  require @phase.has_child()

  // Every exit status is kept, in order.
  claim @attempts.map(attempt => attempt.status)
    == (old @attempts).map(attempt => attempt.status) + [status]
  claim (@phase is :passed) == (old @phase is :finishing(_, _) and status is :exited(0))
  claim (@phase is :stuck) == (status is :never_exited)
  claim @phase is :passed | :stuck | :restarting | :failed

  // While a hung child is being killed, it's already known whether a restart will follow.
  claim if old @phase is :killing(_) and status is not :never_exited {
    (@phase is :restarting) == has_restart_coming(old self)
  }

  attempt = match @phase {
    :starting(_) => Attempt { ending: :early, ran: 0s, status }
    :running(progress, _) => Attempt { ending: :early, ran: now - progress.since, status }
    :finishing(ran, _) => Attempt { ending: :full_duration, ran, status }
    :killing(ran) => Attempt { ending: :hung, ran, status }
    else => panic("the node has a child")
  }

  @phase = match status {
    :exited(0) if attempt.ending is :full_duration => :passed
    :never_exited => :stuck
    else => if @attempts.size < @rules.restarts { :restarting } else { :failed }
  }

  @attempts.push(attempt)
}
