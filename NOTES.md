# Notes

## Open questions
- **How much does a restarting node keep?** It keeps its stress draw, and no node gets a fresh start
  until it has restarted. Its new surge has to be admitted like any other. So in a full rack, a node
  with a bigger surge than its neighbors may have to wait for one of them to finish. Reserving every
  node's surge for the whole run would avoid that, but then fewer nodes could run at once.
- **Is the stress draw above the surge?** The spec's "more while under stress" can be read both
  ways, so a profile may have either one higher. Both are the node's whole draw, idle included.
- **What is a hang?** The spec doesn't say. A child hangs if it prints nothing for `--hang-after`,
  or takes that long to exit once it's asked to.

## Rules that must always hold
1. The breaker never trips: the predicted draw, surges included, is within the limit at every instant.
2. A node that fails doesn't lose its power to another. It stays reserved from the failure until the
   replacement's exit is seen, and no fresh start goes ahead of the restart.
3. A node only passes if one stress child ran the full duration and exited cleanly.
4. A node gets all of its allowed restarts and no more, and is then reported failed with every exit
   status.
5. No node waits for nothing: a rack that's accepted runs until every node has passed or failed.
6. No stress child outlives the run.
