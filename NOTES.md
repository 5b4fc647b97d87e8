# Notes

## Rules that must always hold
1. The breaker never trips: the predicted draw, surges and finished nodes included, is within the limit
   at every instant.
2. A node that fails doesn't lose its power to another. It stays reserved from the failure until the
   replacement's exit is seen, and no fresh start goes ahead of the restart. A restart that's owed from
   an earlier run holds no power until it starts, but it still goes ahead of every fresh start.
3. A node only passes if one stress child showed life after that node's full duration, and then exited
   cleanly.
4. A node gets all of its allowed restarts and no more, and is then reported failed with every exit
   status. That's counted across all the runs on one record, unless the node is retested.
5. No node waits for nothing: a rack that's accepted runs until every node has passed or failed, or
   until no child is running and none can be started.
6. No stress child outlives the run.
7. A node is only failed for what its own children did.
8. However a run is stopped, even by a power cut, its record is usable. No saved exit status is ever
   lost or counted twice, and no unearned pass appears.
9. A run that's refused starts nothing, and leaves its record as it was.
10. A healthy child is asked to exit at its first output after its own node's duration, whatever the
    other nodes' durations are.
11. A child that's still there keeps its power, isn't replaced, and is never listed as having ended.
12. Pausing or stopping the orchestrator never fails a healthy node, and never earns a node a pass,
    within the limits in README.md.
13. A pass that counts was earned at the duration that its node now has.

## Other rules
- A rack is refused before anything starts if it's over the limit while idle, or if some node couldn't
  run even with all the others idle. That goes for a node that has already finished, too.
- Nodes start in order of how far their surge is above their stress draw, and then in the file's
  order. One that has to wait for another node to finish lets those behind it go first.
- A restart that's owed from an earlier run waits for those of nodes that have failed in this one, or
  it could take the room that their surges need.
- A child's ramp and its duration both count from its first output. Until then it's taken to be surging.
- A node's surge may be above or below its stress draw, and both include idle. During its ramp, it
  reserves the higher of the two.
- A restarting node keeps its stress draw, and its new surge is admitted like any other. So in a full
  rack, it may have to wait for a neighbor to finish.
- A node's power is released when its last child's exit is seen, even if a worker is left running.
- A child has hung if it prints nothing for `--hang-after`, or takes that long to exit once it's asked.
- A child that exits before it's asked to has failed, even with exit code 0. Until it's asked, it keeps
  its power and can hang like any other, though its duration is over.
- After a start that fails, the node waits as it did before. One that's owed a restart keeps any power
  that it held, and still goes ahead of every fresh start. A child that outlives its kill hasn't ended,
  so it doesn't let starts go on.
- If a child is still there 10 seconds after it was killed, its node fails with no restart, and its
  power stays reserved. This is the exception to rules 4 to 6: nodes that need that power end as
  "unfinished", and so can those in line behind them. The same goes for a killed child if the system
  won't say for that long whether it's there.
- SIGINT, SIGTERM and SIGHUP kill the children, and the nodes that weren't done are listed as
  "unfinished", even one whose child was just being started. Without `--record` nothing is saved, so the
  next run starts over.
- A child whose exit hadn't been taken in when the signal came was cut short, however it ended, since a
  shutdown signals the children too. It isn't counted as a restart in that run's final list.
- But after a signal, a child's end still counts if it had been killed as hung, if it outlives its
  kill, or if it had been asked to exit and does so with 0. Any other exit is taken in 20 ms late.
- A repeat of SIGINT within 200 ms is taken for the same Ctrl-C. A SIGINT after another signal is the first.
- If a signal can't be acted on for 10 seconds, as during a very slow save, it ends the run with no
  list. Otherwise the run waits for its list to be read, however long that takes.
- Only the length of a recorded node's duration counts, so a blank cell equals one that repeats
  `--duration`. In a record from before there was such a column, every node has the record's `--duration`.
- `--duration` has to match the record's even if every node has a duration of its own.
- The live table shows a node that's owed a restart from an earlier run as "restarting".
- If the last save fails, the exit code is 3 even after a signal.
- If the record is removed during a run, the next save makes it again. If a file with other contents
  is moved into its place, that's left alone, and saves fail. One that's copied over it is overwritten.
- A retest takes the technician's word that a child that outlived its kill is gone.
- Holding the orchestrator up, as with Ctrl-Z, Ctrl-S, a slow save or a log that nobody reads, doesn't
  suspend the children. If a child goes unheard for `--hang-after` or longer that way, none of that time
  counts toward its duration.
- The time in "ended early after" runs until the exit was read, so it can include such a holdup.
- If another process still has a child's output open, its exit is taken 200 ms late, and no node
  starts meanwhile.
- A name has to be unique, and can't be empty, begin with - or +, or have control characters.
- If the terminal is too short for every node, the live table shows those in trouble first.
