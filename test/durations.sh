#!/bin/sh
# Tests nodes that have their own durations.
set -eu
. "$(dirname "$0")/helpers.sh"

# Prints a script that only exits with 0 if it's asked to between $1 and $2 ms after it began. It
# runs the command in $3 first.
timed() {
  cat <<END
began=\$(date +%s%N)
finish() {
  ${3:-}
  ms=\$(( (\$(date +%s%N) - began) / 1000000 ))
  [ \$ms -ge $1 ] && [ \$ms -lt $2 ] && exit 0
  exit 7
}
trap finish TERM
$beat
END
}

# Writes a rack with a duration column. Takes NAME=DURATION for each node.
write_durations() {
  echo name,idle,surge,stress,ramp,duration > rack.csv
  for node; do echo "${node%=*},$usual_cells,${node#*=}" >> rack.csv; done
}

expect_both_passed() {
  expect_list <<END
NODE  RESULT  RESTARTS  CHILDREN
gpu   passed         0  ran the full duration: exit code 0
web   passed         0  ran the full duration: exit code 0
2 passed, 0 failed
END
}

# A duration may be longer than --duration, and a blank cell uses that.
longer_or_blank() {
  write_durations gpu=3s web=
  timed 3000 5000 > gpu
  timed 1000 2900 > web
  expect_exit 0 burn --breaker 2000 --duration 1s --restarts 0 --stress sh
  expect_both_passed
}

# It may be shorter, and the child still has to exit cleanly.
shorter() {
  write_durations gpu= web=1s bad=500ms
  timed 3000 5000 > gpu
  timed 1000 2900 > web
  echo "trap 'exit 4' TERM; $beat" > bad
  expect_exit 1 burn --breaker 2000 --duration 3s --restarts 0 --stress sh
  expect_list <<END
NODE  RESULT  RESTARTS  CHILDREN
gpu   passed         0  ran the full duration: exit code 0
web   passed         0  ran the full duration: exit code 0
bad   failed         0  ran the full duration: exit code 4
2 passed, 1 failed
END
}

# Simulated nodes have theirs too, so web is done before its fault.
simulated_nodes() {
  cat > rack.csv <<END
name, duration, idle, surge, stress, ramp, faults
gpu, 1.5s, 100, 500, 300, 200ms,
web, 500ms, 100, 500, 300, 200ms, crash@5s
END
  expect_exit 0 burn --breaker 2000 --duration 1h
  expect_both_passed
}

restart_has_the_same_duration() {
  write_durations gpu=2s
  { echo '[ "$1" = 1 ] && exit 5'; timed 2000 4000; } > gpu
  expect_exit 0 burn --breaker 2000 --duration 500ms --restarts 1 --stress sh
  expect_list <<END
NODE  RESULT  RESTARTS  CHILDREN
gpu   passed         1  ended early after 0s: exit code 5
                        ran the full duration: exit code 0
1 passed, 0 failed
END
}

timed_alone() { echo 'mkdir busy || exit 9'; timed "$1" "$2" 'rmdir busy'; }

one_node_at_a_time() {
  write_durations gpu=2s web=300ms db=
  timed_alone 2000 4000 > gpu
  timed_alone 300 1900 > web
  timed_alone 1000 2900 > db
  expect_exit 0 burn --breaker 700 --duration 1s --restarts 0 --stress sh
  expect_list <<END
NODE  RESULT  RESTARTS  CHILDREN
gpu   passed         0  ran the full duration: exit code 0
web   passed         0  ran the full duration: exit code 0
db    passed         0  ran the full duration: exit code 0
3 passed, 0 failed
END
}

bad_durations_are_refused() {
  write_durations gpu=2s web=0s
  expect_refusal 'line 3: duration' burn --breaker 2000 --duration 1s
  write_durations gpu=24
  expect_refusal 'line 2: duration' burn --breaker 2000 --duration 1s
  write_durations gpu=1s
  expect_refusal '--duration is needed' burn --breaker 2000
}

# A duration mustn't be lost under a heading that's nearly right.
near_headings_are_refused() {
  printf 'name,idle,surge,stress,ramp, Duration\ngpu,100,500,300,200ms, 24h\n' > rack.csv
  expect_refusal '"Duration"' burn --breaker 2000 --duration 1s
  printf 'name,idle,surge,stress,ramp,duration,gpu_durations\ngpu,100,500,300,200ms,,24h\n' > rack.csv
  expect_refusal '"gpu_durations"' burn --breaker 2000 --duration 1s
}

only_a_retest_changes_a_recorded_duration() {
  set -- --breaker 2000 --duration 500ms --restarts 0 --stress sh --record rack.rec
  write_durations gpu= web=
  timed 500 1900 | tee gpu > web
  expect_exit 0 burn "$@"
  expect_both_passed

  write_durations gpu=2s web=
  timed 2000 4000 > gpu
  echo 'exit 9' > web
  expect_exit 0 burn "$@" --retest gpu
  expect_list <<END
NODE  RESULT  RESTARTS  CHILDREN
gpu   passed         0  before retest: ran the full duration: exit code 0
                        ran the full duration: exit code 0
web   passed         0  ran the full duration: exit code 0
2 passed, 0 failed
END

  write_durations gpu= web=
  expect_refusal 'a duration of 2s for gpu' burn "$@" --retest web
}

run_in_turn longer_or_blank shorter simulated_nodes restart_has_the_same_duration \
  one_node_at_a_time bad_durations_are_refused near_headings_are_refused \
  only_a_retest_changes_a_recorded_duration
