# Reviews

## 2027-01-07, at 2fedf3f
All of this was tried on the built program, with real children.

### Bugs
**1. Holding the orchestrator up gets a healthy child killed as hung, if it writes much to standard
error.** With this as rack.csv and noisy.sh:

    name,idle,surge,stress,ramp
    a,1,2,2,0s

    #!/bin/sh
    trap 'exit 0' TERM
    while :; do echo alive; sleep 0.5; seq 20000 >&2; sleep 0.5; done

run:

    tmp/main run rack.csv --breaker 9 --duration 4s --hang-after 3s --restarts 0 --stress ./noisy.sh &
    sleep 1.2; kill -STOP $!; sleep 4; kill -CONT $!; wait

- Right answer: `a` passes, as it does without the pause. NOTES.md says that a holdup doesn't suspend
  the children or make them count as hung, and that a node is only failed for what its own children did.
- What it did: `a  failed  0  hung after 5.2s: signal 9`, and exit code 1, in 3 runs of 3. Ctrl-S and
  Ctrl-Q on a terminal did the same. With restarts left, that would cost an attempt and the burn-in so far.
- The pause needn't be as long as `--hang-after`. At the default of 30s, a child that prints every 20s and
  writes 5 KB a second to standard error was failed by a pause of 25s.

**2. So does a holdup while a child is exiting, if it prints a long summary.** With the same rack, and
this as summary.sh:

    #!/bin/sh
    trap 'sleep 1; seq 20000; exit 0' TERM
    while :; do echo alive; sleep 0.1; done

run:

    tmp/main run rack.csv --breaker 9 --duration 1s --hang-after 3s --restarts 0 --stress ./summary.sh &
    sleep 1.5; kill -STOP $!; sleep 4; kill -CONT $!; wait

- Right answer: `a` passes, by the same rules. It does without the pause, and with the pause if the child
  prints no summary.
- What it did: `a  failed  0  hung after 1s: signal 9`, and exit code 1, in 3 runs of 3. The child had
  already run its full duration.

**3. A record that's copied over the one in use is overwritten, with no warning.** Make other.rec by a
run on another rack. Then run:

    tmp/main run rack.csv --breaker 9 --duration 1s --record rack.rec &
    sleep 0.4; cp other.rec rack.rec; wait

- Right answer: rack.rec still has other.rec's results, the log has `not_saved`, and the exit code is 3.
  NOTES.md says that a file with other contents that takes the record's place is left alone. That's what
  happens with `mv`.
- What it did: it exited with 0, logged nothing about it, and left only its own results in rack.rec.
  This is minor, since other.rec is still there.

### For the owner to decide
NOTES.md or README.md allows each of these, but they could hurt a user.
1. **Should a heading like `Duration` be accepted, or refused?** Today it's ignored. A node with `24h` under
   that heading passed on `--duration 1s`, and neither the log nor the final list says what its duration
   was meant to be. Once the heading is mended, the record is refused even with `--retest`, so the whole
   rack has to start over. That's the open question in NOTES.md.
2. **May a short node's restart wait for a long node, and hold up every fresh start meanwhile?** On 800 W,
   with no idle draw, I ran `gpu` (500 W, 8s), `web` (400 W surge, 100 W stress, 2s, `crash@1500ms`) and
   three 150 W nodes of 1s. `web` wasn't restarted until `gpu` ended. The last small node waited as long,
   though it had room from 2.3s on. With the ticket's durations, such a wait could be most of a day.
3. **Should a shutdown be able to fail healthy nodes when there's no `--record`?** I sent SIGTERM to 20
   children on their last attempt, and then at once to the orchestrator. In 1 run of 4, nine nodes were
   listed as failed, and not as unfinished. With `--record`, none was in 4 runs.
4. **Should README.md's warning about SIGKILL cover healthy workers too?** If the `stet-exec` helper above a
   child is killed along with the orchestrator, the child dies but a worker that it started runs on.
   Killing only the orchestrator left nothing running.

### Tried, with nothing found
- Rack files with a byte-order mark, CR LF, quoted and multi-line cells, repeated columns and odd names,
  and one read from a pipe. About 45 spellings of a duration, in the column and in `--duration`: they only
  differed in that the column accepts `1500ns`.
- 300 random racks with mixed durations and faults, on a tight breaker. Each was stopped up to four times
  by SIGINT, SIGTERM, SIGHUP or SIGKILL, and carried on with its rows shuffled. Every result, restart count
  and number of rows was right, `report` agreed, and no logged draw was over the limit.
- 300, 1,000 and 3,000 nodes with four durations and a record. All passed, and each child was asked to exit
  within about one output of its own duration. The 3,000 took 26s.
- Children that flood or close their output, stop themselves, signal their group or leave workers behind.
- Records that are reached through links, removed or moved during a run, damaged, or not files at all.
- `nohup`, `timeout`, closed standard streams, and terminals from 0 by 0 to 80 by 24.

I didn't try a real power cut, a user other than root, or a child that outlives its kill.

## 2027-01-07, second review, at 9c06fe3
This one looked where the first didn't, again with the built program and real children. The code hasn't
changed since, so the bugs above are still open.

### Bugs
**1. A child that outlives its kill is listed as killed, its power is given away, and its node can pass.**
With this as rack.csv and stuck.sh:

    name,idle,surge,stress,ramp
    a,1,5,5,0s
    b,1,5,5,0s

    #!/bin/sh
    [ $1$2 = a1 ] && { echo $$ > a.pid; exec 3<>fifo; echo alive; sleep 1; echo x >&3; }
    trap 'exit 0' TERM
    while :; do echo alive; sleep 0.1; done

run the following. The Python keeps the FIFO locked for 20s. So a's first child sleeps in the kernel and
can't be killed, as it would on a bad disk or GPU.

    mkfifo fifo
    (sleep 0.5; timeout 20 python3 -c 'import os, socket
    a, b = socket.socketpair()
    os.splice(a.fileno(), os.open("fifo", os.O_RDWR), 1)') &
    tmp/main run rack.csv --breaker 6 --duration 2s --hang-after 2s --stress ./stuck.sh --record r.rec
    sleep 9; ps -o stat,args -p $(cat a.pid)

- Right answer: `a` fails with "no exit was seen" and isn't restarted, `b` is unfinished, and the exit code
  is 1. NOTES.md says that if a child is still there 10 seconds after it was killed, its node fails with no
  restart, and its power stays reserved.
- What it did, in 3 runs of 3: one second after the kill, it logged `hung after 2s: signal 9` and restarted
  `a` beside the old child. It then gave a's power to `b`, and ended with `2 passed, 0 failed` and exit code 0.
  `ps` still showed `D /bin/sh ./stuck.sh a 1`, 14s after the kill. With that child counted, the rack drew
  10 W on a 6 W breaker while `b` ran.
- The only sign is a line in the log that names no node: `Exec: some processes in a child's tree didn't exit
  in time after they were killed.` The final list and the record have a "signal 9" for a child that hadn't ended.
- An interrupted run forgets such a child too. Leave out `--hang-after`, and send SIGTERM after 2s. `a` is saved
  as unfinished with no row. The next run is accepted without `--retest`, and passes both nodes while the child
  is still there. README.md says that this run is refused.
- A child that's held at its exit by ptrace gave the same results, with or without `--record`. No real child
  that I tried ever got "no exit was seen", so don't rely on what README.md says of one that outlives its kill.

**2. A second, different signal just after the first loses the final list.** Run:

    { echo name,idle,surge,stress,ramp; seq -f 'n%g,1,2,2,0s' 100; } > big.csv
    tmp/main run big.csv --breaker 200 --duration 1h > list &
    sleep 2; kill -TERM $!; sleep 0.002; kill -HUP $!; wait

- Right answer: `list` has the 100 nodes, as it does after either signal alone. NOTES.md says that the nodes are
  listed after these signals, and README.md only warns of SIGKILL and a second Ctrl-C. A login session that's
  ended can get both SIGTERM and SIGHUP.
- What it did: `list` was empty, in 5 runs of 5, and in 5 of 5 with `--record`. `report` still works then, but
  without a record, the results are only in the log. SIGINT and then SIGTERM did the same.
- This is minor, since the gap has to be short: about 1 ms with 8 nodes, and 50 ms was short enough with 1,000.
  The same signal twice did no harm.

### For the owner to decide
NOTES.md or README.md allows each of these, or doesn't say, but they could hurt a user.
1. **Should a node pass if it leaves a worker that can't be killed?** A script exited with 0 when asked, while its
   worker was held by ptrace. The node passed, and its power went to the next. README.md warns of the power, but a
   stuck worker is also how bad hardware would show under a wrapper script, and the final list doesn't mention it.
2. **Should a crash from long before a signal be forgotten?** With `--record` and `--restarts 0`, I suspended the
   orchestrator, and its child died of SIGSEGV. I sent SIGTERM and SIGCONT 3.5s later, as `kill %1` does. The crash
   was in neither the log nor the record, and the next run passed the node with no restarts.
3. **Should one failed start hold up the rack until a long node ends?** The stress program couldn't be run for 0.6s.
   Three 1s nodes that had room then waited until an 8s node ended. With the ticket's durations, that could be 20 hours.
4. **Should a node's duration be allowed to be shorter than its ramp?** With a ramp of `1h` and `--duration 1s`, it
   passed with no warning, and was never predicted to be at its stress draw.
5. **Should README.md say that a stress program mustn't use the terminal?** One that read /dev/tty, as a password
   prompt does, or ran `stty` on it, was killed at once. That used an attempt, as `ended early after 0s: signal 9`.

### Tried, with nothing found
- The ticket's rack, scaled down. It took as long as one GPU node, and the starts came in the right order.
- Four runs racing to create one record, 100 times. Exactly one ran each time, and no stray file was left.
- A record with limits of 8 to 33 open files, a 255-byte name or mode 600, and the rack file, the stress program or
  a device given as the record.
- A log that blocks for 11s just as a hung child is killed, a log on a full device, a terminal that's closed, and SIGQUIT.
- Being started with SIGCHLD ignored, or with SIGTERM and SIGCHLD blocked, and replacing the program's file during a run.
  With SIGTERM ignored, simulated nodes passed, but a shell script couldn't trap it and was killed as hung.
- Exit codes 125 to 127, 137 and 255, real-time signals, a worker that goes on printing after an early exit, scripts
  with a bad `#!` line or none, and escape codes on standard error.
- Huge values for `--restarts`, `--hang-after` and `ramp`, odd numbers for watts, and names like `help`, `@a` and `a,b`,
  also with `--retest`.
- 1,000 nodes that all crash at once, three times each. Every row was there, but it took 72s with `--record`, and 3s without.

I didn't try a real power cut, or a user other than root.
