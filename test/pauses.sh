#!/bin/sh
# Tests that suspending the orchestrator fails no healthy node, and passes no other.
set -eu
. "$(dirname "$0")/helpers.sh"

# Suspends the orchestrator for $1 seconds, and runs the command that follows as that begins.
suspend_for() {
  seconds=$1
  shift
  kill -STOP "$orchestrator"
  "$@"
  sleep "$seconds"
  kill -CONT "$orchestrator"
}

# Both the duration and the hang limit run out during the pause.
quits_meanwhile() {
  echo "$start_worker; $healthy" | add_node steady
  add_node quitter <<END
trap 'exit 0' TERM
$start_worker
until [ -e quit ]; do echo beat; sleep 0.2; done
END
  start_burn --breaker 2000 --duration 4s --hang-after 3s --restarts 0 --stress sh
  await have_begun 2
  suspend_for 5 touch quit
  expect_exit_of "$orchestrator" 1
  expect_text out 'steady   passed'
  expect_text out 'quitter  failed         0  ended early'
  is_gone "$(cat steady.worker)" || fail "a worker outlived the run"
}

# Its last words are only read afterward, and it would still answer SIGTERM.
hangs_meanwhile() {
  echo "$start_worker; $healthy" | add_node steady
  add_node hanger <<END
trap 'exit 0' TERM
$start_worker
until [ -e hang ]; do echo beat; sleep 0.2; done
echo last words
wait
END
  start_burn --breaker 2000 --duration 6s --hang-after 3s --restarts 0 --stress sh
  await have_begun 2
  suspend_for 6 touch hang
  expect_exit_of "$orchestrator" 1
  expect_text out 'steady  passed'
  expect_text out 'hanger  failed         0  hung'
}

# Runs node a, whose script is on standard input. That can call `pause`, which suspends the
# orchestrator for 3 s.
start_pausing_node() {
  {
    echo 'until [ -s orchestrator ]; do sleep 0.01; done; read -r p < orchestrator'
    echo 'pause() { kill -STOP $p; (sleep 3; kill -CONT $p) > /dev/null 2>&1 & }'
    cat
  } | add_node a

  start_burn --breaker 2000 --duration 1s --hang-after 2s --restarts 0 --stress sh
  echo "$orchestrator" > orchestrator
}

fills_standard_error() {
  start_pausing_node <<'END'
trap 'exit 0' TERM
echo beat; sleep 0.3
pause; sleep 0.1; seq 40000 >&2
while :; do sleep 0.2; echo beat; done
END
  expect_exit_of "$orchestrator" 0
  expect_text out 'a     passed         0  ran the full duration: exit code 0'
}

prints_a_summary() {
  start_pausing_node <<'END'
trap 'pause; sleep 0.1; seq 40000; sleep 0.2; exit 0' TERM
while :; do echo beat; sleep 0.1; done
END
  expect_exit_of "$orchestrator" 0
  expect_text out 'a     passed         0  ran the full duration: exit code 0'
}

only_writes_errors() {
  start_pausing_node <<'END'
trap 'exit 0' TERM
sleep 0.3; pause
while :; do seq 40000 >&2; sleep 0.1; done
END
  expect_exit_of "$orchestrator" 1
  expect_text out 'a     failed         0  hung after 0s: signal 9'
}

release_200_readers() { yes '' | head -n 200 > go; }

# Each child prints nearly a pipeful and hangs, during the pause and before the duration is over.
# There are more of them than one wait can read.
last_words_are_read_late() {
  mkfifo go
  for n in $(seq 200); do
    add_node "n$n" <<'END'
trap 'exit 0' TERM
exec 3<> go
echo begun
read -r _ <&3
printf '%60000s\n' 'last words'
sleep 60 &
wait
END
  done

  start_burn --breaker 100000 --duration 8s --hang-after 15s --restarts 0 --stress sh
  await have_begun 200
  suspend_for 8 release_200_readers
  expect_exit_of "$orchestrator" 1
  expect_text out '0 passed, 200 failed'
  expect_count out 'hung after' 200
}

# Here too, more children have output waiting than one wait can read, but none of them has hung.
large_healthy_rack() {
  awk 'BEGIN {
    print "name,idle,surge,stress,ramp"
    for (n = 0; n < 250; n++) print "n" n ",100," 400 + n ",300,100ms"
  }' > rack.csv
  start_burn --breaker 200000 --duration 4s --hang-after 3s --restarts 0
  await have_begun 250
  suspend_for 4
  expect_exit_of "$orchestrator" 0
  expect_text out '250 passed, 0 failed'
}

run_side_by_side quits_meanwhile hangs_meanwhile fills_standard_error prints_a_summary \
  only_writes_errors last_words_are_read_late
run_in_turn large_healthy_rack
