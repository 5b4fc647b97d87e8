#!/bin/sh
# Tests nodes that have their own durations, with real children. With `--stress sh`, a node's script
# is the file with its name.
set -eu
. "$(dirname "$0")/helpers.sh"

beat='while :; do echo beat; sleep 0.1; done'

# Prints a script that only exits with 0 if it's asked to between $1 and $2 ms after it began. It
# runs the command in $3 first.
timed() {
  cat <<END
began=\$(date +%s%N)
finish() {
  ${3:-}
  ms=\$(( (\$(date +%s%N) - began) / 1000000 ))
  [ \$ms -ge $1 ] && [ \$ms -lt $2 ] && exit 0
  exit 7
}
trap finish TERM
$beat
END
}

# Takes NAME=DURATION for each node.
write_rack() {
  echo name,idle,surge,stress,ramp,duration > rack.csv
  for node; do echo "${node%=*},100,500,300,200ms,${node#*=}" >> rack.csv; done
}

burn() { "$PROGRAM" run rack.csv "$@"; }

expect_list() { printf '%s\n' 'NODE  RESULT  RESTARTS  CHILDREN' "$@" | diff - out; }

gpu_passed='gpu   passed         0  ran the full duration: exit code 0'
web_passed='web   passed         0  ran the full duration: exit code 0'

# A duration may be longer than --duration, and a blank cell uses that.
write_rack gpu=3s web=
timed 3000 5000 > gpu
timed 1000 2900 > web
expect_exit 0 burn --breaker 2000 --duration 1s --restarts 0 --stress sh
expect_list "$gpu_passed" "$web_passed" '2 passed, 0 failed'

# It may be shorter, and the child still has to exit cleanly.
write_rack gpu= web=1s bad=500ms
echo "trap 'exit 4' TERM; $beat" > bad
expect_exit 1 burn --breaker 2000 --duration 3s --restarts 0 --stress sh
expect_list "$gpu_passed" "$web_passed" \
  'bad   failed         0  ran the full duration: exit code 4' '2 passed, 1 failed'

# Simulated nodes have theirs too, so web is done before its fault.
cat > rack.csv <<END
name, duration, idle, surge, stress, ramp, faults
gpu, 1.5s, 100, 500, 300, 200ms,
web, 500ms, 100, 500, 300, 200ms, crash@5s
END
expect_exit 0 burn --breaker 2000 --duration 1h
expect_list "$gpu_passed" "$web_passed" '2 passed, 0 failed'

# So does a restart.
write_rack gpu=2s
{ echo '[ "$1" = 1 ] && exit 5'; timed 2000 4000; } > gpu
expect_exit 0 burn --breaker 2000 --duration 500ms --restarts 1 --stress sh
expect_list 'gpu   passed         1  ended early after 0s: exit code 5' \
  '                        ran the full duration: exit code 0' '1 passed, 0 failed'

# On this breaker, the nodes run one at a time.
alone() { echo 'mkdir busy || exit 9'; timed "$1" "$2" 'rmdir busy'; }
write_rack gpu=2s web=300ms db=
alone 2000 4000 > gpu
alone 300 1900 > web
alone 1000 2900 > db
expect_exit 0 burn --breaker 700 --duration 1s --restarts 0 --stress sh
expect_list "$gpu_passed" "$web_passed" \
  'db    passed         0  ran the full duration: exit code 0' '3 passed, 0 failed'

# Takes what the message has to say, and then more options.
expect_refusal() {
  cause=$1
  shift
  expect_exit 2 burn --breaker 2000 "$@"
  expect_text err "$cause"
  [ ! -s out ]
  ! grep '^info: start' err
}

write_rack gpu=2s web=0s
expect_refusal 'line 3: duration' --duration 1s
write_rack gpu=24
expect_refusal 'line 2: duration' --duration 1s
write_rack gpu=1s
expect_refusal '--duration is needed'

# A recorded node's duration may only change if that node is retested.
write_rack gpu= web=
timed 500 1900 | tee gpu > web
set -- --duration 500ms --restarts 0 --stress sh --record rack.rec
expect_exit 0 burn --breaker 2000 "$@"
expect_list "$gpu_passed" "$web_passed" '2 passed, 0 failed'

write_rack gpu=2s web=
timed 2000 4000 > gpu
echo 'exit 9' > web
expect_exit 0 burn --breaker 2000 "$@" --retest gpu
expect_list 'gpu   passed         0  before retest: ran the full duration: exit code 0' \
  '                        ran the full duration: exit code 0' "$web_passed" '2 passed, 0 failed'

write_rack gpu= web=
expect_refusal 'a duration of 2s for gpu' "$@" --retest web

# A duration mustn't be lost under a heading that's nearly right.
printf 'name,idle,surge,stress,ramp, Duration\ngpu,100,500,300,200ms, 24h\n' > rack.csv
expect_refusal '"Duration"' --duration 1s
printf 'name,idle,surge,stress,ramp,duration,gpu_durations\ngpu,100,500,300,200ms,,24h\n' > rack.csv
expect_refusal '"gpu_durations"' --duration 1s
