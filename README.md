# Rack burn-in

Runs a stress child for every server in a simulated rack, and staggers the starts so that the
predicted draw never exceeds the breaker's limit. A child that crashes or hangs is killed and
restarted, and that node's burn-in starts over. It runs on Linux.

    stet build
    tmp/main run examples/rack.csv --breaker 3900 --duration 10s --hang-after 2s

Each start, surge window, failure and restart is logged to standard error. On a terminal, a live
table stays below the log:

    0:00:07.2  [###################.]  predicted 3820 W of 3900 W
    NODE     STATE        DRAW  RESERVED  RESTARTS  BURN-IN
    web-1    stressing   280 W     280 W       0/2  [####................]
    web-2    waiting      90 W      90 W       0/2  [....................]
    gpu-2    ramping    1300 W    1300 W       2/2  [....................]
    …

The final list goes to standard output, even after Ctrl-C:

    NODE     RESULT  RESTARTS  CHILDREN
    web-1    passed         0  ran the full duration: exit code 0
    gpu-2    failed         2  ended early after 1s: exit code 1
                               hung after 3s: signal 9
                               ended early after 4s: exit code 1
    …
    7 passed, 1 failed

| Option | Meaning |
|-|-|
| `--breaker WATTS` | The most that the rack may draw |
| `--duration TIME` | How long a node has to run, as in `90s` or `4h`, unless the rack file gives it its own |
| `--restarts N` | How often a failed node is restarted (2 by default) |
| `--hang-after TIME` | How long a child may be silent, or take to exit (30s by default) |
| `--stress PROGRAM` | A stress program to run in place of the simulated nodes |
| `--record FILE` | Where to save the results, and to carry on from if it exists |
| `--retest NODE` | Starts a node in the record afresh. It can be repeated |

The exit code is 0 if every node passed, 1 if any didn't, 2 if the run couldn't begin, and 3 if the
final list couldn't be written or the record's last save failed.

A child can outlive its kill, as when it's stuck in the kernel on a bad GPU. It keeps its power, and
isn't replaced, until it has gone. If it's still there after 10 seconds, its node fails with "no exit
was seen" and no restart, and nodes that need its power end as "unfinished".

If this machine can't start a child, as when it's out of open files, the log has a `not_started` line
with the node and the reason. That uses no attempt, isn't a restart, and has no row in the final list.
Nothing more is started until some child has ended. If none is running, the run ends there, and the
nodes that aren't done are listed as "unfinished".

SIGINT, SIGTERM and SIGHUP kill the children and end the run. A child that's cut short uses no attempt,
and its node is "unfinished". A shutdown signals the children too, so one that ended just before the
signal counts as cut short as well. **That only covers 20 ms.** If the children are signaled any sooner
than the orchestrator, their nodes can be failed, so signal the orchestrator first.

The final list is printed once, for any mix of those signals. Only a second Ctrl-C ends the run at once,
with no list.

## Keeping a record
    tmp/main run examples/rack.csv --breaker 3900 --duration 10s --record rack.rec
    tmp/main report rack.rec
    tmp/main run examples/rack.csv --breaker 3900 --duration 10s --record rack.rec --retest gpu-2

The record is created before any child starts, and each child's end is saved before it's logged. After
Ctrl-C, a kill or a power cut, run the same command to carry on. Nodes are matched by name:
- A passed or failed node isn't run again, but its idle draw still counts.
- Any other node keeps its ended children, which count against `--restarts`. A child that was cut short
  uses no attempt and has no row, and its burn-in starts over.
- A node that's owed a restart goes ahead of every fresh start. A node that's new starts fresh.

The breaker, `--hang-after`, the power figures and the rows' order may change between runs. **If you
remove a node from the rack, keep its row and give it 0 W** for idle, surge and stress. If it hadn't
finished, it's still run like any other node, so its stress program decides its result.

`--retest NODE` starts a node again from attempt 1, with all its restarts. Its earlier rows stay, each
beginning "before retest: ", and don't count. To carry on an interrupted retest, leave the option out,
or the node starts afresh once more. A node's duration may change in a run that retests it, and the
record then keeps the new one.

`report FILE` prints the final list as it was last saved, even during a run, and changes nothing. It
exits with 0 if every node passed, 1 if any didn't, 2 if FILE is missing, damaged or not a record, and
3 if the list couldn't be written.

A run is refused, with the record left as it was, if:
- the record is damaged, isn't a record or is in use by another run;
- it can't be read or written. Each save makes a new file, so its folder has to be writable too;
- `--duration`, `--restarts` or `--stress` differs from the record's. The program is compared as typed;
- a recorded node isn't in the rack file;
- a recorded node's duration differs from the record's, and `--retest` doesn't name that node;
- a node's child outlived its kill, and `--retest` doesn't name that node. Make sure that it's gone;
- `--retest` comes without an existing record, or names a node that isn't in the rack file.

If a save fails later, the log has a `not_saved` line, and the run goes on. It's tried again at each
child's end, and when the run ends.

**A file that's copied over a record in use, as by `cp`, is overwritten** at the next save, with no warning.

**After SIGKILL or a second Ctrl-C, nobody sees whether the children died.** One that was stuck isn't in
the record then, so look for it before you carry on.

## The rack file
It's CSV, with a header and a row for each node.

| Column | Meaning |
|-|-|
| `name` | The node's name |
| `idle`, `surge`, `stress` | All that the node draws in each state, in whole watts |
| `ramp` | How long the surge lasts, as in `30s` |
| `duration` | Optional. How long this node has to run, in place of `--duration`. It's written the same way, and may be longer or shorter. With a blank cell, the node uses `--duration` |
| `faults` | Optional. How the simulated node goes wrong: with `crash@3s hang@1m`, its first child crashes after 3 seconds, its second hangs after a minute, and the rest are healthy |

With `--duration 4h`, which is always required, each child of gpu-1 has to run for 24 hours, and each of
web-1's for 4. A node's bar in the live table fills over its own duration.

    name,  idle, surge, stress, ramp, duration
    gpu-1, 400,  3400,  2400,   60s,  24h
    web-1, 100,  480,   350,    30s,

A duration that isn't a length of time above zero refuses the rack, with the line's number. So does a
heading that contains "duration" in any letter case but isn't exactly `duration`, such as `Duration` or
`gpu_durations`. Spaces around a heading don't matter. **Any other unknown column is ignored.** So under
`duraton` or `hours`, every node uses `--duration`, and a misspelled `faults` means that there are none.

## Your own stress program
It's run as `PROGRAM NODE ATTEMPT`, and `faults` is then ignored. It has to print to standard output
when it begins, and then at least every `--hang-after`, to the end. At its first output after its
node's full duration it gets SIGTERM, and has to exit with 0. examples/stress.sh is an outline:

    tmp/main run examples/rack.csv --breaker 3900 --duration 10s --stress examples/stress.sh

Output doesn't say when it was printed. So when the orchestrator sees that a child's duration is over,
anything that's waiting in the child's pipe is taken to be old, and only later output counts. That
rule has two limits:
- The orchestrator sees it a few milliseconds late, or after Ctrl-Z, when it's resumed. A child that
  printed in between has to print once more, or it's killed as hung.
- Only one read, of up to 64 KB, is taken to be old. That's all that a pipe normally holds, but older
  output can count if the pipe is bigger, or if the output was held in a buffer on its way there.

If the orchestrator is held up, as by Ctrl-Z or Ctrl-S, a child that writes much may block on a full
pipe. So one that wrote anything meanwhile, to either stream, gets that time back to print or to exit in,
apart from the first 0.1 s. It never has more than `--hang-after` from the holdup's end. Standard error
still isn't a sign of life.

A holdup counts toward a child's duration if the child is heard again within `--hang-after`, like any
silence that short, even if the child was blocked meanwhile. Beyond that, a pause never earns a pass.

**A node can pass though it leaves a worker that can't be killed,** as under sudo or on bad hardware.
Only the child itself is judged, and its node's power is released when its exit is seen. So such a worker
may go on drawing power that isn't predicted.

**A stress program mustn't use the terminal.** One that reads from it, as for a password, or changes its
modes, is killed at once, and that uses an attempt.

## What's proved
Reading the options and the rack file, and handing them to the proved code, is only tested. The proofs
don't rule out a panic, and they take the system's word for what each child printed and how it ended.

**The breaker**
- For any schedule and any candidate start, a start that's admitted keeps the predicted draw within
  the limit at every instant from then on, however long its surge lasts. The admission function only
  refuses one if the node's peak doesn't fit beside what the others have reserved.
- The predicted draw, with the idle draw of finished nodes, is within the limit throughout the run.
  Each child has an admission of its own, gets the command that was made for the admitted node, and is
  watched as that node's child. The words of that command are only tested.

**Restarts**
- A node keeps at least its stress draw reserved from its first start in a run until its last exit,
  through every restart. From when a crash or a hang is noticed until the restart, no node that holds
  no power is started. Before each admission, the event loop looks for a child that has ended
  unnoticed, and admits nobody if it finds one. That it finds them is only tested.
- A node that's owed a restart from an earlier run holds no power until it starts, and no node gets a
  fresh start before then.
- A node is never restarted more often than allowed, counting the children that it was carried on with.
  It's only failed once its restarts are used up, or no exit was seen for its child.
- Only the end of a node's own child uses up an attempt. A start that fails uses none, and leaves the
  node waiting, or still owed its restart. No node is then admitted until a child's exit is seen.

**Passes and hangs**
- A node's full duration is its own if it has one, and otherwise `--duration`. It stays so through
  every restart.
- A node is given the result "passed" exactly if a child was recorded as running the full duration,
  and then exited with 0. The exit code is only 0 if every node passed.
- A child only earns burn-in time by printing to its standard output, and each output earns at most
  `--hang-after`, however late it's read. A child that's heard from in time loses none.
- A check kills a child as hung exactly if it has gone unheard for `--hang-after`, or has taken that
  long to exit, and has used up any time that it got back for a holdup. It's only killed for silence if
  its standard output was just found to have nothing waiting. That the checks come on time, by the right
  clock, is only tested.
- Giving a child time back puts its kill off by the length of the holdup, but to no more than
  `--hang-after` from then, and earns it no burn-in. Measuring a holdup, and giving that time to the
  children that wrote during it, is only tested.
- The orchestrator only decides to ask a child to exit once it has heard from it after its full
  duration. The first such output is enough, if it's heard in time. Two things are only tested: that
  older output isn't mistaken for it (see "Your own stress program"), and that SIGTERM is then sent to
  that child, and at no other time.

**Exit statuses**
- Until a run is interrupted, each exit that the event loop takes in is recorded for its own node, with
  the code or signal that was seen, even if it came just as the child was killed. None is dropped or
  reordered afterward.
- The exception is a report that a child was killed. If the process that was noted at its start isn't
  found to be gone, the child goes on being watched, or is recorded as "no exit was seen". Noting that
  process, and that a stuck one is really found, is only tested.
- When a run is interrupted, each exit that's then seen is recorded in the same way, unless
  the child was cut short. One that had hung, earned its pass or outlived its kill never counts as cut
  short, and any other always does.
- The final list's table has every node's name, result and restarts, and a row with each of those
  statuses, after those from before a retest. Laying the rows out as text is only tested.

**The record**
- What's saved has every node's name, its duration and all of its ended children. A save is tried after
  each child's end and before that's logged, and again when the run ends.
- A record's bytes read back as the same record. A node that's carried on from its saved children has
  the result that it had, and if it had none, it gets none.
- A record that has been read is accepted exactly if `--duration`, `--restarts` and `--stress` are the
  same, all of its nodes are in the rack file, and any node whose duration has changed or whose child
  outlived its kill is retested.
- Each node then gets the children saved under its name. They stop counting exactly if it's retested.
  That names are unique is only tested.
- If a record is accepted, each pass that still counts was earned at the duration that its node now has.
- The record is saved before the run begins, and only if it and the rack were both accepted.
- A new file is written, synced and locked before it gets the record's name. The record only counts as
  replaced once its folder is synced too.
- `report` changes no file, starts no program, and only exits with 0 if every saved node passed.
- The rest of the file's handling is only tested: that an existing record is found and read, that each
  save really puts the record in the file or reports that it failed, and that it survives a power cut.

**Progress**
- A rack that has been read is refused for its power exactly if some node couldn't run even with the
  rest idle.
- If no child is left, not even one that outlived its kill, and some node isn't done, a node is admitted
  when the event loop asks, unless a start has failed since the last exit. That the loop keeps asking
  until the end is only tested.

## What's checked at run time
That the clock doesn't go back, that a node has one child at a time, and that it's in the right state
for each event, including when it's carried on. If not, the program panics.

## What's only tested
- That real children stay within the prediction. Simulated runs have a separate meter that goes by
  the live processes, under generated racks, delays and kills. At every step it checks the draw, and
  that there's room for each failed node's stress draw. Their logs are checked for a fresh start that
  went ahead of a restart.
- That a signal, a suspension or a slow save doesn't fail a healthy node, and that no child outlives the
  run. test/run.sh tries signals with real processes, and suspends a rack of 250. test/pauses.sh suspends
  it while real children fill their pipes.
- That a burn-in or a retest ends as one run would, after Ctrl-C, kills and power cuts at generated
  moments, and that no saved exit is lost when the disk or the power fails at each step of a save.
  test/interruptions.sh tries real signals, including one that also reaches the children.
- That a record which is cut short or has a bit changed is refused, that a second run is kept out, and
  that a refused run leaves the record as it was. If a disk fails just as the first save is finished,
  the old record is put back, unless that fails too.
- That a stuck child keeps its power until it has gone, or is given up on after 10 seconds.
  test/stuck_children.sh tries real ones, which get stuck as they start, run and exit.
- That any mix of signals leaves the whole final list, and that a second Ctrl-C ends the run at once.
- That a failed save is logged and tried again.
- That an exit is taken in even if another process has the child's output open.
- That 400 healthy nodes pass with only 1,024 open files, and that the run ends if a start fails with
  no child running.
- That a healthy child is asked to exit at its next output, even if it prints without a break, and
  whatever the other nodes' durations are. test/durations.sh tries a mix of them with real processes.
- That a record from before there was a `duration` column still opens.
- The order of the starts, and that a node starts as soon as there's room beside running children.
- The options' defaults, the final list's totals, and the text of the log and the live table.
