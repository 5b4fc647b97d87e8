# Notes

## Rules that must always hold
README.md gives the limits on these, such as a child that outlives its kill.

1. The breaker never trips: the predicted draw, surges and finished nodes included, is within the limit
   at every instant.
2. A node that fails doesn't lose its power to another. It stays reserved from the failure until the
   replacement's exit is seen, and no fresh start goes ahead of the restart. A restart that's owed from
   an earlier run holds no power until it starts, but it still goes ahead of every fresh start.
3. A pass only counts if one child showed life after the full duration that its node now has, and then
   exited cleanly. Pausing or stopping the orchestrator never earns one.
4. A healthy child is asked to exit at its first output after its own node's duration.
5. A node is only failed for what its own children did, so never for a failed start, a pause or a stop.
6. A node gets all of its allowed restarts and no more, and is then reported failed with every exit
   status. That's counted across all the runs on one record, unless the node is retested.
7. No node waits for nothing: a rack that's accepted runs until every node has passed or failed, or
   until no child is running and none can be started.
8. No child outlives the run. One that's still there after its kill keeps its power, isn't replaced, and
   is never listed as having ended.
9. However a run is stopped, even by a power cut, its record is usable. No saved exit status is ever
   lost or counted twice.
10. A run that's refused starts nothing, and leaves its record as it was.

## Other rules
**The rack**
- A name has to be unique, and can't be empty, begin with - or +, or have control characters.
- A node's surge may be above or below its stress draw, but neither may be below idle. During its ramp,
  it reserves the higher of the two.
- A node that couldn't run even alone refuses the rack, even if it has already finished.

**Starts**
- Nodes start in order of how far their surge is above their stress draw, and then in the file's
  order. One that has to wait for another node to finish lets those behind it go first.
- A restarting node keeps its stress draw, and its new surge is admitted like any other. So in a full
  rack, it may have to wait for a neighbor to finish.
- A restart that's owed from an earlier run waits for those of nodes that have failed in this one, or
  it could take the room that their surges need.
- After a start that fails, a node that's owed a restart keeps any power that it held, and its place
  ahead of fresh starts. A child that outlives its kill hasn't ended, so it doesn't let starts go on.

**Children**
- A child's ramp and its duration both count from its first output. Until then it's taken to be surging.
- A child that exits before it's asked to has failed, even with exit code 0 after its duration.
- A killed child counts as still there if the system won't say for 10 seconds whether it is.
- Nodes that are in line behind one that needs a stuck child's power can end as "unfinished" too.
- If another process still has a child's output open, its exit is taken 200 ms late, and no node
  starts meanwhile.
- The time in "ended early after" runs until the exit was read, so it can include a holdup.

**Signals**
- A child whose exit hadn't been taken in when the signal came was cut short, however it ended, and isn't
  counted as a restart. But its end still counts if it had been killed as hung, if it outlives its kill,
  or if it had been asked to exit and does so with 0. Any other exit is taken in 20 ms late.
- A repeat of SIGINT within 200 ms is taken for the same Ctrl-C. A SIGINT after another signal is the first.
- After several signals, the run ends by SIGTERM if that came, or else by SIGINT, or else by SIGHUP. It
  first waits for its list to be read, however long that takes.

**The record**
- Only the length of a recorded node's duration counts, so a blank cell equals one that repeats
  `--duration`. In a record from before there was such a column, every node has the record's `--duration`.
- If the record is removed during a run, the next save makes it again. If a file with other contents
  is moved into its place, that's left alone, and saves fail.

**The live table**
- It shows a node that's owed a restart from an earlier run as "restarting".
- If the terminal is too short for every node, it shows those in trouble first.
