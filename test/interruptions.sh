#!/bin/sh
# Tests stopping a run with real signals, and carrying on from its record.
set -eu
. "$(dirname "$0")/helpers.sh"

# A child of this program crashes if there's a file with its node's name and its attempt's number.
write_stress_program() {
  cat > stress <<END
#!/bin/sh
trap 'exit 0' TERM
echo \$\$ > "\$1.pid"
[ -e "\$1.stalls" ] && sleep 60
[ -e "\$1.\$2" ] && exit \$((2 + \$2))
$beat
END
  chmod +x stress
}

# A shutdown signals the children too. Their exits may be waiting before the signal is noticed.
# Takes more options.
shutdown_reaches_the_children_first() {
  write_stress_program
  write_rack 1,2,2,0s a b
  start_burn --stress ./stress --breaker 4 --duration 1m --restarts 0 "$@"
  await have_begun 2
  kill -STOP "$orchestrator"
  kill -TERM "$(cat a.pid)" "$(cat b.pid)"
  await is_gone "$(cat a.pid)"
  await is_gone "$(cat b.pid)"
  kill -TERM "$orchestrator"
  kill -CONT "$orchestrator"
  expect_exit_of "$orchestrator" 143
  expect_list <<END
NODE  RESULT      RESTARTS  CHILDREN
a     unfinished         0
b     unfinished         0
0 passed, 0 failed, 2 unfinished
END
}

shutdown_with_a_record() {
  shutdown_reaches_the_children_first --record rack.rec
  expect_report 1
}

# Of two children that had been asked to exit, the one that did so with 0 keeps its pass.
shutdown_keeps_an_earned_pass() {
  for node in a b; do
    add_node "$node" <<END
trap 'trap - TERM; echo \$\$ > $node.asked; until [ -e $node.go ]; do sleep 0.1; done; exit 0' TERM
$beat
END
  done

  start_burn --stress sh --breaker 2000 --duration 100ms --restarts 0
  await test -s a.asked -a -s b.asked
  kill -STOP "$orchestrator"
  touch a.go
  kill -TERM "$(cat b.asked)"
  await is_gone "$(cat a.asked)"
  await is_gone "$(cat b.asked)"
  kill -TERM "$orchestrator"
  kill -CONT "$orchestrator"
  expect_exit_of "$orchestrator" 143
  expect_text out 'a     passed'
  expect_text out '1 passed, 0 failed, 1 unfinished'
}

# A logout can send two signals, and the second comes while the children are being killed.
two_signals() {
  write_stress_program
  write_rack 1,2,2,0s $(seq -f 'n%g' 100)
  start_burn --stress ./stress --breaker 200 --duration 1h
  await have_begun 100
  kill -TERM "$orchestrator"
  sleep 0.002
  kill -HUP "$orchestrator" 2> /dev/null || true  # It may have finished.
  expect_exit_of "$orchestrator" 143 129          # SIGHUP ends it if it comes just after the list.
  expect_text out '0 passed, 0 failed, 100 unfinished'
  expect_count out '' 102
}

# Takes a delay, a signal and the exit code that it gives, and then the run's options. The run may
# finish first, with a failed node.
stop_after() {
  delay=$1 signal=$2 signal_code=$3
  shift 3
  start_burn "$@"
  sleep "$delay"
  kill "-$signal" "$orchestrator" 2> /dev/null || true
  expect_exit_of "$orchestrator" "$signal_code" 1
  [ ! -e rack.rec ] || expect_exit 1 "$PROGRAM" report rack.rec
}

# Stops a run with these options many times, and then lets it finish.
stop_repeatedly() {
  for delay in 0.01 0.02 0.03 0.05 0.08 0.1 0.2 0.3 0.4 0.45 0.5; do
    stop_after "$delay" KILL 137 "$@"
    stop_after "$delay" INT 130 "$@"
  done

  expect_exit 1 burn "$@"
}

# However often it's stopped, during the burn-in and then a retest, it ends as one run would.
ends_as_one_run_would() {
  write_stress_program
  write_rack 1,3,2,50ms a b c
  set -- --stress ./stress --record rack.rec --breaker 5 --duration 300ms
  touch b.1 c.1 c.2 c.3
  stop_repeatedly "$@"

  rm b.1
  touch b.stalls
  start_burn "$@" --retest b
  await grep -q '^info: start' err
  kill -KILL "$orchestrator"
  expect_exit_of "$orchestrator" 137
  expect_exit 1 "$PROGRAM" report rack.rec
  expect_text out 'b     unfinished         0  before retest: '

  rm b.stalls
  stop_repeatedly "$@"
  expect_list <<END
NODE  RESULT  RESTARTS  CHILDREN
a     passed         0  ran the full duration: exit code 0
b     passed         0  before retest: ended early after 0s: exit code 3
                        before retest: ran the full duration: exit code 0
                        ran the full duration: exit code 0
c     failed         2  ended early after 0s: exit code 3
                        ended early after 0s: exit code 4
                        ended early after 0s: exit code 5
2 passed, 1 failed
END
}

run_in_turn shutdown_reaches_the_children_first shutdown_with_a_record \
  shutdown_keeps_an_earned_pass two_signals ends_as_one_run_would
