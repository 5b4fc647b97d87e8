# Rack burn-in

Runs a stress child for every server in a simulated rack, and staggers the starts so that the
predicted draw never exceeds the breaker's limit. A child that crashes or hangs is killed and
restarted, and that node's burn-in starts over. It runs on Linux.

    stet build
    tmp/main run examples/rack.csv --breaker 3900 --duration 10s --hang-after 2s

Each start, surge window, failure and restart is logged to standard error. On a terminal, a live
table stays below the log:

    0:00:07.2  [###################.]  predicted 3820 W of 3900 W
    NODE     STATE        DRAW  RESERVED  RESTARTS  BURN-IN
    web-1    stressing   280 W     280 W       0/2  [####................]
    web-2    waiting      90 W      90 W       0/2  [....................]
    gpu-2    ramping    1300 W    1300 W       2/2  [....................]
    …

The final list goes to standard output, even after Ctrl-C:

    NODE     RESULT  RESTARTS  CHILDREN
    web-1    passed         0  ran the full duration: exit code 0
    gpu-2    failed         2  ended early after 1s: exit code 1
                               hung after 3s: signal 9
                               ended early after 4s: exit code 1
    …
    7 passed, 1 failed

| Option | Meaning |
|-|-|
| `--breaker WATTS` | The most that the rack may draw |
| `--duration TIME` | How long each node has to run, as in `90s` or `4h` |
| `--restarts N` | How often a failed node is restarted (2 by default) |
| `--hang-after TIME` | How long a child may be silent, or take to exit (30s by default) |
| `--stress PROGRAM` | A stress program to run in place of the simulated nodes |

The exit code is 0 if every node passed, 1 if any didn't, 2 if the run couldn't begin, and 3 if the
final list couldn't be written.

## The rack file
It's CSV, with a header and a row for each node.

| Column | Meaning |
|-|-|
| `name` | The node's name |
| `idle`, `surge`, `stress` | All that the node draws in each state, in whole watts |
| `ramp` | How long the surge lasts, as in `30s` |
| `faults` | Optional. How the simulated node goes wrong: with `crash@3s hang@1m`, its first child crashes after 3 seconds, its second hangs after a minute, and the rest are healthy |

## Your own stress program
It's run as `PROGRAM NODE ATTEMPT`, and `faults` is then ignored. It has to print to standard output
when it begins, and keep printing while it's healthy. Once the duration has passed it gets SIGTERM,
and has to exit with 0. examples/stress.sh is an outline:

    tmp/main run examples/rack.csv --breaker 3900 --duration 10s --stress examples/stress.sh

## What's proved
- For any schedule and any candidate start, a start that's admitted keeps the predicted draw within
  the limit at every instant from then on, however long its surge lasts. The admission function only
  refuses one if the node's peak doesn't fit beside what the others have reserved.
- The predicted draw is within the limit throughout the run, and no child is started without an
  admission.
- A node keeps at least its stress draw reserved from its first start until its last exit, through
  every restart. No node gets a fresh start while another is owed a restart.
- A node is given the result "passed" exactly if a child was recorded as running the full duration,
  and then exited with 0.
- A node is never restarted more often than allowed. It's only failed once its restarts are used up
  or its child outlives a kill, and every exit status is recorded, in order.

## What's only tested
- That the event loop reports the children's output, exits and times correctly, which the proofs rely
  on. Simulated runs check the draw at every step with a separate meter that goes by the live
  processes, under generated racks, delays and kills. test/run.sh uses real processes.
- That every node gets its turn, the order of the starts, and that no child outlives the run.
- Reading the rack file, and the text of the log, the live table and the final list.
