#!/bin/sh
# Tests whole runs, and that nothing is left of them afterward.
set -eu
. "$(dirname "$0")/helpers.sh"

# high's surge is furthest above its stress draw, and on 700 W the nodes only fit one at a time.
write_uneven_rack() {
  cat > rack.csv <<END
name,idle,surge,stress,ramp
low,100,400,300,200ms
high,100,500,300,200ms
tie,100,400,300,200ms
END
}

too_little_power() {
  write_uneven_rack
  expect_refusal idle burn --breaker 299 --duration 1s
  expect_refusal high burn --breaker 699 --duration 1s
}

order_of_starts() {
  write_uneven_rack
  echo "[ ! -e last ] || exit 9; trap 'echo high > last; exit 0' TERM; $beat" > high
  echo "grep -qx high last || exit 9; trap 'echo low > last; exit 0' TERM; $beat" > low
  echo "grep -qx low last || exit 9; $healthy" > tie
  expect_exit 0 burn --breaker 700 --duration 500ms --restarts 0 --stress sh
  expect_list <<END
NODE  RESULT  RESTARTS  CHILDREN
low   passed         0  ran the full duration: exit code 0
high  passed         0  ran the full duration: exit code 0
tie   passed         0  ran the full duration: exit code 0
3 passed, 0 failed
END
}

restart_goes_first() {
  echo "[ \$1 = 1 ] && kill -TERM \$\$; trap ': > a.done; exit 0' TERM; $beat" | add_node a
  echo "[ -e a.done ] || exit 9; $healthy" | add_node b
  expect_exit 0 burn --breaker 600 --duration 500ms --restarts 1 --stress sh
  expect_list <<END
NODE  RESULT  RESTARTS  CHILDREN
a     passed         1  ended early after 0s: signal 15
                        ran the full duration: exit code 0
b     passed         0  ran the full duration: exit code 0
2 passed, 0 failed
END
}

simulated_faults() {
  cat > rack.csv <<END
name,idle,surge,stress,ramp,faults
good,100,500,300,200ms,
flaky,100,500,300,200ms,hang@0s
broken,100,500,300,200ms,crash@0s crash@100ms
END
  expect_exit 1 burn --breaker 1100 --duration 1s --hang-after 3s --restarts 1
  expect_text out 'good    passed         0'
  expect_text out 'flaky   passed         1  hung after'
  expect_text out 'broken  failed         1  ended early after'
  expect_text err 'said="simulated crash"'
}

# A child's exit counts even if a process that it didn't start has its output open, as a daemon that
# was handed it would. Here that's this script.
output_is_held_open() {
  echo "$start_worker; $healthy" | add_node steady
  echo "$start_worker; until [ -e quit ]; do echo beat; sleep 0.2; done" | add_node quitter
  start_burn --breaker 2000 --duration 3s --restarts 0 --stress sh
  await have_begun 2
  exec 3> "/proc/$(cat steady.pid)/fd/1" 4> "/proc/$(cat quitter.pid)/fd/1"
  touch quit
  await is_gone "$orchestrator"
  exec 3>&- 4>&-
  expect_exit_of "$orchestrator" 1
  expect_text out 'steady   passed'
  expect_text out 'quitter  failed         0  ended early'
}

# However the orchestrator ends, even its children's workers end with it. Takes a signal, and the
# exit code that it gives.
workers_end_at() {
  for node in a b; do echo "$start_worker; $healthy" | add_node "$node"; done
  start_burn --breaker 2000 --duration 1m --stress sh
  await have_begun 2
  kill "-$1" "$orchestrator"
  expect_exit_of "$orchestrator" "$2"
  await is_gone "$(cat a.worker)"
  await is_gone "$(cat b.worker)"
  [ "$1" = KILL ] || expect_text out '0 passed, 0 failed, 2 unfinished'
}

# Several times as many nodes as a real rack holds, with a tenth of them crashing once.
large_rack() {
  awk 'BEGIN {
    print "name,idle,surge,stress,ramp,faults"
    for (n = 0; n < 250; n++) print "n" n ",100," 400 + n ",300,100ms," (n % 10 ? "" : "crash@0s")
  }' > rack.csv
  expect_exit 0 burn --breaker 75100 --duration 3s
  expect_text out '250 passed, 0 failed'
  expect_count err '^info: restart' 25
}

run_side_by_side too_little_power order_of_starts restart_goes_first simulated_faults \
  output_is_held_open 'workers_end_at KILL 137' 'workers_end_at TERM 143'
run_in_turn large_rack
