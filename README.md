# Rack burn-in

Before a new rack of servers goes into service, a technician *burns it in*: every server, or *node*, runs
a stress program for hours, so that weak hardware fails early. Starting them all at once would trip the
rack's breaker, because each node draws a surge of power as it ramps up.

This program runs a burn-in on a simulated rack, on Linux. For each node it starts one process that runs
the stress program, which is called that node's *child*. It staggers the starts so that the predicted
draw never exceeds the breaker's limit. A node passes if one child runs for the full duration and then
exits cleanly. If a child crashes or hangs, the node is restarted with a new one, and its burn-in starts
over. A node that runs out of restarts has failed.

## Running a burn-in
Describe the rack in a CSV file. This one is examples/rack.csv, and its last column makes three of the
simulated nodes go wrong:

    name,    idle, surge, stress, ramp, faults
    web-1,   90,   420,   280,    1s,
    web-2,   90,   420,   280,    1s,   crash@3s
    web-3,   90,   420,   280,    1s,
    db-1,    140,  700,   450,    2s,
    db-2,    140,  700,   450,    2s,   hang@2s
    gpu-1,   200,  1300,  900,    2s,
    gpu-2,   200,  1300,  900,    2s,   crash@1s hang@1s crash@4s
    storage, 160,  800,   260,    3s,

Build the program, and burn in each node for 10 seconds on a 3,900 W breaker:

    stet build
    tmp/main run examples/rack.csv --breaker 3900 --duration 10s --hang-after 2s

After about half a minute, it prints the final list to standard output. Each node has a row for every
child that ended. Your times may differ by a tenth of a second or so.

    NODE     RESULT  RESTARTS  CHILDREN
    web-1    passed         0  ran the full duration: exit code 0
    web-2    passed         1  ended early after 3s: exit code 1
                               ran the full duration: exit code 0
    web-3    passed         0  ran the full duration: exit code 0
    db-1     passed         0  ran the full duration: exit code 0
    db-2     passed         1  hung after 4s: signal 9
                               ran the full duration: exit code 0
    gpu-1    passed         0  ran the full duration: exit code 0
    gpu-2    failed         2  ended early after 1s: exit code 1
                               hung after 3s: signal 9
                               ended early after 4s: exit code 1
    storage  passed         0  ran the full duration: exit code 0
    7 passed, 1 failed

Meanwhile, each start, surge, failure and restart is logged to standard error. On a terminal, a live
table stays below the log:

    0:00:07.2  [###################.]  predicted 3820 W of 3900 W
    NODE     STATE        DRAW  RESERVED  RESTARTS  BURN-IN
    web-1    stressing   280 W     280 W       0/2  [####................]
    web-2    waiting      90 W      90 W       0/2  [....................]
    gpu-2    ramping    1300 W    1300 W       2/2  [....................]
    …

| Option | Meaning |
|-|-|
| `--breaker WATTS` | The most that the rack may draw. This is required |
| `--duration TIME` | How long a node has to run, as in `90s` or `4h`. This is required, even if every node has its own |
| `--restarts N` | How often a failed node is restarted (2 by default) |
| `--hang-after TIME` | How long a child may be silent, or take to exit, before it's killed as hung (30s by default) |
| `--stress PROGRAM` | A stress program to run in place of the simulated nodes |
| `--record FILE` | Where to save the results, and to carry on from if it exists |
| `--retest NODE` | A node in the record to start afresh. This can be repeated |

To stop early, press Ctrl-C, or send SIGINT, SIGTERM or SIGHUP. The children are killed, which uses none
of their nodes' restarts. The final list is still printed, once, for any mix of those signals, and the
nodes that weren't done are listed as "unfinished".

| Exit code | Meaning |
|-|-|
| 0 | Every node passed |
| 1 | Some node failed or is unfinished |
| 2 | The run was refused, and nothing was started |
| 3 | The final list couldn't be written, or the record's last save failed. This holds even after a signal |
| 129, 130 or 143 | The run was interrupted, and ended by that signal. A shell shows these for SIGHUP, SIGINT and SIGTERM |

## The rack file
It has a header, and then a row for each node. Spaces around a heading or a cell don't matter.

| Column | Meaning |
|-|-|
| `name` | The node's name |
| `idle`, `surge`, `stress` | All that the node draws in each state, in whole watts |
| `ramp` | How long the surge lasts, as in `30s` |
| `duration` | Optional. How long each of this node's children has to run, whether that's longer or shorter than `--duration`. With a blank cell, the node uses `--duration` |
| `faults` | Optional. How the simulated node goes wrong. With `crash@3s hang@1m`, its first child crashes after 3 seconds, its second hangs after a minute, and the rest are healthy |

With this rack and `--duration 4h`, gpu-1 runs for 24 hours and web-1 for 4. Each node's bar in the live
table fills over its own duration.

    name,  idle, surge, stress, ramp, duration
    gpu-1, 400,  3400,  2400,   60s,  24h
    web-1, 100,  480,   350,    30s,

A rack is refused if it's over the breaker's limit while idle, or if some node couldn't run even with all
the others idle. It's refused, with the line's number, if a duration isn't a length of time above zero.
It's also refused if a heading contains "duration" in any letter case but isn't exactly `duration`, such
as `Duration` or `gpu_durations`.

## Your own stress program
With `--stress`, each child is run as `PROGRAM NODE ATTEMPT`, where the attempts count from 1, and `faults`
is ignored. The program has to print to standard output when it begins, and then at least every
`--hang-after`, to the end. Standard error isn't a sign of life. At its first output after its node's full
duration it gets SIGTERM, and has to exit with 0. examples/stress.sh is an outline:

    tmp/main run examples/rack.csv --breaker 3900 --duration 10s --stress examples/stress.sh

## Keeping a record
A *record* is a file of the results so far, which lets a burn-in carry on after Ctrl-C, a kill or a power
cut. These commands run with a record, print it, and then test one node again:

    tmp/main run examples/rack.csv --breaker 3900 --duration 10s --hang-after 2s --record rack.rec
    tmp/main report rack.rec
    tmp/main run examples/rack.csv --breaker 3900 --duration 10s --hang-after 2s --record rack.rec --retest gpu-2

The record is created before any child starts, and each child's end is saved before it's logged. If a
later save fails, the log has a `not_saved` line and the run goes on. The save is tried again at each
child's end, and when the run ends.

To carry on, run the same command again. The breaker, `--hang-after`, the power figures and the rows'
order may change. Nodes are matched by name:
- A passed or failed node isn't run again, but its idle draw still counts.
- Any other node keeps its ended children, which count against `--restarts`. A child that was cut short
  doesn't count and has no row, and its burn-in starts over.
- A node that's owed a restart goes ahead of every fresh start. A node that's new starts fresh.

`--retest NODE` starts a node again from attempt 1, with all its restarts. Its earlier rows stay, each
beginning "before retest: ", and don't count. A node's duration may change in a run that retests it, and
the record then keeps the new one. To carry on an interrupted retest, leave the option out, or the node
starts afresh once more.

`report FILE` prints the final list as it was last saved, even during a run, and changes nothing. It
exits with 0, 1 or 3 as a run does, and with 2 if FILE is missing, damaged or not a record.

A run is refused, with the record left as it was, if:
- the record is damaged, isn't a record or is in use by another run;
- it can't be read or written. Each save makes a new file, so its folder has to be writable too;
- `--duration`, `--restarts` or `--stress` differs from the record's. The program is compared as typed;
- a recorded node isn't in the rack file;
- a recorded node's duration differs from the record's, and `--retest` doesn't name that node;
- a node's child outlived its kill, and `--retest` doesn't name that node;
- `--retest` comes without an existing record, or names a node that isn't in the rack file.

## Limits and warnings
**The rack file and the record**
- An unknown column is ignored. So under `duraton` or `hours`, every node uses `--duration`, and a
  misspelled `faults` means that there are none.
- If you remove a recorded node from the rack, keep its row and give it 0 W for idle, surge and stress. If
  it hadn't finished, it's still run like any other node, so its stress program decides its result.
- A file that's copied over a record in use, as by `cp`, is overwritten at the next save, with no warning.
- If the disk fails just as a run's first save is finished, the old record is put back, unless that
  fails too.

**Children**
- A stress program mustn't use the terminal. One that reads from it, as for a password, or changes its
  modes, is killed at once, and that uses an attempt.
- A child can outlive its kill, as when it's stuck in the kernel on a bad GPU. It keeps its power, and
  isn't replaced, until it has gone. If it's still there after 10 seconds, its node fails with "no exit
  was seen" and no restart, and nodes that need its power end as "unfinished". Make sure that it's gone
  before you retest its node, since a retest takes your word for that.
- A node can pass though it leaves a worker that can't be killed, as under sudo or on bad hardware. Only
  the child itself is judged, and its node's power is released when its exit is seen. So such a worker
  may go on drawing power that isn't predicted.
- If this machine can't start a child, as when it's out of open files, the log has a `not_started` line
  with the node and the reason. That uses no attempt, isn't a restart, and has no row in the final list.
  Nothing more is started until some child has ended. If none is running, the run ends there, and the
  nodes that aren't done are listed as "unfinished".
- Output doesn't say when it was printed. So when this program sees that a child's duration is over, it
  takes whatever is waiting in the child's pipe to be old. It sees that a few milliseconds late, or after
  Ctrl-Z, when it's resumed. A child that printed in between has to print once more, or it's killed as hung.
- Only one read, of up to 64 KB, is taken to be old in that way. That's all that a pipe normally holds, but
  older output can count if the pipe is bigger, or if the output was held in a buffer on its way there.

**Pausing**
- Ctrl-Z, Ctrl-S, a slow save or a log that nobody reads holds this program up, but not its children. One
  that writes much may then block on a full pipe. So a child that wrote anything during a holdup, to either
  stream, gets that time back to print or to exit in, apart from the first 0.1 s. It never has more than
  `--hang-after` from the holdup's end.
- A pause never earns a pass, with one limit. A holdup counts toward a child's duration if the child is
  heard again within `--hang-after`, like any silence that short, even if it was blocked meanwhile. If it
  goes unheard for longer, none of that time counts.

**Stopping**
- A shutdown signals the children too, so a child that ended just before the signal counts as cut short.
  That only covers 20 ms. If the children are signaled any sooner than this program, their nodes can be
  failed, so signal this program first.
- A second Ctrl-C ends the run at once, with no final list. So does a signal that can't be acted on for 10
  seconds, as during a very slow save.
- After SIGKILL or a second Ctrl-C, nobody sees whether the children died. One that was stuck isn't in the
  record then, so look for it before you carry on.

## What's proved
The proofs take the system's word for what each child printed and how it ended, and they don't rule out a
panic. The program panics if the clock goes back, or if a node gets a second child or an event that doesn't
fit its state.

- **The breaker.** For any schedule and any candidate start, an admitted start keeps the predicted draw
  within the limit from then on, however long its surge lasts. The predicted draw stays within the limit
  throughout a run, and no child is started without an admission of its own.
- **Restarts.** A node keeps its stress draw reserved from its first start in a run to its last exit. Once
  a failure has been noticed, no fresh start goes ahead of its restart. Only the end of a node's own child
  uses an attempt. A node is never restarted more often than allowed, and only fails when its restarts are
  used up, or no exit was seen for its child.
- **Passes.** A node passes exactly if a child was recorded as running that node's full duration, and then
  exited with 0. A child only earns time by printing, and at most `--hang-after` for each output. The exit
  code is only 0 if every node passed.
- **Hangs.** A check kills a child exactly if it has missed its deadline. That's `--hang-after` from when
  it was started, last heard or asked to exit, plus any time that it got back for a holdup.
- **Exit statuses.** Each exit that's taken in is kept for its own node, in order, and has a row in the
  final list's table. There are two exceptions: a child that an interruption cut short, and a reported
  kill of a child that isn't found to be gone. A child that had hung, earned its pass or outlived its
  kill never counts as cut short.
- **The record.** A save is tried after each child's end, before that's logged, and has every node's ended
  children. A record's bytes read back as the same record. Carrying on gives a node the result that it
  had, unless it's retested, and a pass only counts at the duration that it was earned at. `report`
  changes no file and starts no program.
- **Progress.** A rack is refused for its power exactly if some node couldn't run even with the rest idle.
  If no child is left and some node isn't done, a node is admitted when the event loop asks, unless a
  start has failed since the last exit.

## What's only tested
Anything else is only tested, on a simulated machine, and with real processes by the scripts in test/.
That includes:
- **What goes in and out:** reading the options and the rack file, each child's command line, and the text
  of the final list, the log and the live table.
- **That children stay within the prediction.** Simulated runs have a separate meter that goes by the live
  processes, under generated racks, delays and kills.
- **The order of the starts,** that each comes as soon as there's room, and that the run goes on to its end.
- **Timing:** that checks come on time, that a crash is noticed before the next start, that a holdup is
  measured and given back, that old output isn't taken for new, and that SIGTERM goes to the right child.
- **Signals and pauses:** that they fail no healthy node, that the final list is still printed, and that no
  child outlives the run.
- **Trouble with this machine:** finding a child that has outlived its kill, running out of open files, and
  an exit whose output another process holds open.
- **The record's file:** that it's found, locked and really saved, that it survives kills, power cuts and
  disk failures, that a damaged one is refused, and that older ones still open.
