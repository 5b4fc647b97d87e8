# Reviews

## 2027-01-07, at 2fedf3f
All of this was tried on the built program, with real children.

### Bugs
**1. Holding the orchestrator up gets a healthy child killed as hung, if it writes much to standard
error.** With this as rack.csv and noisy.sh:

    name,idle,surge,stress,ramp
    a,1,2,2,0s

    #!/bin/sh
    trap 'exit 0' TERM
    while :; do echo alive; sleep 0.5; seq 20000 >&2; sleep 0.5; done

run:

    tmp/main run rack.csv --breaker 9 --duration 4s --hang-after 3s --restarts 0 --stress ./noisy.sh &
    sleep 1.2; kill -STOP $!; sleep 4; kill -CONT $!; wait

- Right answer: `a` passes, as it does without the pause. NOTES.md says that a holdup doesn't suspend
  the children or make them count as hung, and that a node is only failed for what its own children did.
- What it did: `a  failed  0  hung after 5.2s: signal 9`, and exit code 1, in 3 runs of 3. Ctrl-S and
  Ctrl-Q on a terminal did the same. With restarts left, that would cost an attempt and the burn-in so far.
- The pause needn't be as long as `--hang-after`. At the default of 30s, a child that prints every 20s and
  writes 5 KB a second to standard error was failed by a pause of 25s.

**2. So does a holdup while a child is exiting, if it prints a long summary.** With the same rack, and
this as summary.sh:

    #!/bin/sh
    trap 'sleep 1; seq 20000; exit 0' TERM
    while :; do echo alive; sleep 0.1; done

run:

    tmp/main run rack.csv --breaker 9 --duration 1s --hang-after 3s --restarts 0 --stress ./summary.sh &
    sleep 1.5; kill -STOP $!; sleep 4; kill -CONT $!; wait

- Right answer: `a` passes, by the same rules. It does without the pause, and with the pause if the child
  prints no summary.
- What it did: `a  failed  0  hung after 1s: signal 9`, and exit code 1, in 3 runs of 3. The child had
  already run its full duration.

**3. A record that's copied over the one in use is overwritten, with no warning.** Make other.rec by a
run on another rack. Then run:

    tmp/main run rack.csv --breaker 9 --duration 1s --record rack.rec &
    sleep 0.4; cp other.rec rack.rec; wait

- Right answer: rack.rec still has other.rec's results, the log has `not_saved`, and the exit code is 3.
  NOTES.md says that a file with other contents that takes the record's place is left alone. That's what
  happens with `mv`.
- What it did: it exited with 0, logged nothing about it, and left only its own results in rack.rec.
  This is minor, since other.rec is still there.

### For the owner to decide
NOTES.md or README.md allows each of these, but they could hurt a user.
1. **Should a heading like `Duration` be accepted, or refused?** Today it's ignored. A node with `24h` under
   that heading passed on `--duration 1s`, and neither the log nor the final list says what its duration
   was meant to be. Once the heading is mended, the record is refused even with `--retest`, so the whole
   rack has to start over. That's the open question in NOTES.md.
2. **May a short node's restart wait for a long node, and hold up every fresh start meanwhile?** On 800 W,
   with no idle draw, I ran `gpu` (500 W, 8s), `web` (400 W surge, 100 W stress, 2s, `crash@1500ms`) and
   three 150 W nodes of 1s. `web` wasn't restarted until `gpu` ended. The last small node waited as long,
   though it had room from 2.3s on. With the ticket's durations, such a wait could be most of a day.
3. **Should a shutdown be able to fail healthy nodes when there's no `--record`?** I sent SIGTERM to 20
   children on their last attempt, and then at once to the orchestrator. In 1 run of 4, nine nodes were
   listed as failed, and not as unfinished. With `--record`, none was in 4 runs.
4. **Should README.md's warning about SIGKILL cover healthy workers too?** If the `stet-exec` helper above a
   child is killed along with the orchestrator, the child dies but a worker that it started runs on.
   Killing only the orchestrator left nothing running.

### Tried, with nothing found
- Rack files with a byte-order mark, CR LF, quoted and multi-line cells, repeated columns and odd names,
  and one read from a pipe. About 45 spellings of a duration, in the column and in `--duration`: they only
  differed in that the column accepts `1500ns`.
- 300 random racks with mixed durations and faults, on a tight breaker. Each was stopped up to four times
  by SIGINT, SIGTERM, SIGHUP or SIGKILL, and carried on with its rows shuffled. Every result, restart count
  and number of rows was right, `report` agreed, and no logged draw was over the limit.
- 300, 1,000 and 3,000 nodes with four durations and a record. All passed, and each child was asked to exit
  within about one output of its own duration. The 3,000 took 26s.
- Children that flood or close their output, stop themselves, signal their group or leave workers behind.
- Records that are reached through links, removed or moved during a run, damaged, or not files at all.
- `nohup`, `timeout`, closed standard streams, and terminals from 0 by 0 to 80 by 24.

I didn't try a real power cut, a user other than root, or a child that outlives its kill.
