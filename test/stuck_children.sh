#!/bin/sh
# Tests real children that outlive their kill, because they're asleep in the kernel. With
# `--stress sh`, a node's script is the file with its name.
set -eu
. "$(dirname "$0")/helpers.sh"

is_fifo_locked() {
  (: <> fifo) &
  sleep 0.1
  grep -qs '^State:.D' "/proc/$!/status"
}

# Until `unlock_fifo`, whatever opens the FIFO can't be killed. A splice holds the FIFO's lock while
# it waits for data.
lock_fifo() {
  mkfifo fifo
  timeout 60 python3 -c 'import os, socket
a, b = socket.socketpair()
os.splice(a.fileno(), os.open("fifo", os.O_RDWR), 1)' &
  locker=$!
  trap unlock_fifo EXIT
  await is_fifo_locked
}

unlock_fifo() { kill "$locker" 2> /dev/null || true; }

if ! (lock_fifo); then
  echo "this machine can't make a process that outlives its kill" > "$SKIP_FILE"
  exit 0
fi

# Only one of a and b has room at a time. a's first child runs the commands in $1.
write_rack() {
  healthy="trap 'exit 0' TERM; while :; do echo beat; sleep 0.1; done"
  echo "$healthy" | add_node a
  echo "$healthy" | add_node b
  echo "if [ ! -e stuck.pid ]; then echo \$\$ > stuck.pid; $1; fi; $healthy" > a
}

start() {
  : > err
  "$PROGRAM" run rack.csv --breaker 600 --duration 1s --stress sh "$@" > out 2> err &
  orchestrator=$!
}

stays_stuck() {
  lock_fifo
  write_rack 'echo beat; : <> fifo'
  start --hang-after 2s
  expect_exit_of "$orchestrator" 1
  grep -q '^a     failed             0  hung after 2.*s: no exit was seen$' out || { cat out; exit 1; }
  expect_text out 'b     unfinished         0'
}

is_saved_at_a_signal() {
  lock_fifo
  write_rack 'echo beat; : <> fifo'
  start --record rec
  await grep -qs '^State:.D' "/proc/$(await test -s stuck.pid; cat stuck.pid)/status"
  kill -TERM "$orchestrator"
  expect_exit_of "$orchestrator" 143
  expect_text out 'no exit was seen'

  start --record rec
  expect_exit_of "$orchestrator" 2
  expect_text err 'a child of a outlived its kill'

  unlock_fifo
  start --record rec --retest a
  expect_exit_of "$orchestrator" 0
}

run_side_by_side stays_stuck is_saved_at_a_signal
