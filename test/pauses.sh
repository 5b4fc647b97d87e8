#!/bin/sh
# Tests that suspending the orchestrator fails no healthy child that fills a pipe meanwhile. With
# `--stress sh`, a node's script is the file with its name.
set -eu
. "$(dirname "$0")/helpers.sh"

# Node a's script is on standard input. It can call `pause`, which suspends the orchestrator for 3 s.
# Takes the exit code and the row to expect.
burn() {
  {
    echo 'until [ -s orchestrator ]; do sleep 0.01; done; read -r p < orchestrator'
    echo 'pause() { kill -STOP $p; (sleep 3; kill -CONT $p) > /dev/null 2>&1 & }'
    cat
  } | add_node a

  "$PROGRAM" run rack.csv --breaker 2000 --duration 1s --hang-after 2s --restarts 0 --stress sh \
    > out 2> err &
  echo $! > orchestrator
  expect_exit_of $! "$1"
  expect_text out "$2"
}

passed='a     passed         0  ran the full duration: exit code 0'

fills_standard_error() {
  burn 0 "$passed" <<'END'
trap 'exit 0' TERM
echo beat; sleep 0.3
pause; sleep 0.1; seq 40000 >&2
while :; do sleep 0.2; echo beat; done
END
}

prints_a_summary() {
  burn 0 "$passed" <<'END'
trap 'pause; sleep 0.1; seq 40000; sleep 0.2; exit 0' TERM
while :; do echo beat; sleep 0.1; done
END
}

only_writes_errors() {
  burn 1 'a     failed         0  hung after 0s: signal 9' <<'END'
trap 'exit 0' TERM
sleep 0.3; pause
while :; do seq 40000 >&2; sleep 0.1; done
END
}

run_side_by_side fills_standard_error prints_a_summary only_writes_errors
