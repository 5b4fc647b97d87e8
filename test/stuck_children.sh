#!/bin/sh
# Tests real children that outlive their kill, because they're asleep in the kernel. With
# `--stress sh`, a node's script is the file with its name.
set -eu
. "$(dirname "$0")/helpers.sh"

is_in_kernel() { grep -qs '^State:.D' "/proc/$1/status"; }

# Any process can be in that state for a moment, as when it waits for the disk.
stays_in_kernel() { is_in_kernel "$1" && sleep 0.1 && is_in_kernel "$1"; }

is_fifo_locked() {
  (: <> fifo) &
  sleep 0.1
  stays_in_kernel $!
}

# Until `unlock_fifo`, whatever opens the FIFO can't be killed. A splice holds the FIFO's lock while
# it waits for data.
lock_fifo() {
  mkfifo fifo
  timeout 60 python3 -c 'import os, socket
a, b = socket.socketpair()
os.splice(a.fileno(), os.open("fifo", os.O_RDWR), 1)' &
  locker=$!
  trap unlock_fifo EXIT
  await is_fifo_locked
}

unlock_fifo() { kill "$locker" 2> /dev/null || true; }

if ! (lock_fifo); then
  echo "this machine can't make a process that outlives its kill" > "$SKIP_FILE"
  exit 0
fi

# Only one of a and b has room at a time. a's first child runs the commands in $1, which can call
# `stick`. Any other child leaves the file overlap if that one is still there.
write_rack() {
  beat='while :; do echo beat; sleep 0.1; done'
  cat > b <<END
grep -qs '^State:.[^Z]' "/proc/\$(cat stuck.pid)/status" && touch overlap
trap 'exit 0' TERM
$beat
END
  cat - b > a <<END
stick() { : > sticking; : <> fifo; }
if [ ! -e stuck.pid ]; then echo \$\$ > stuck.pid; $1; $beat; fi
END
  printf 'name,idle,surge,stress,ramp\na,1,5,5,0s\nb,1,5,5,0s\n' > rack.csv
}

start() {
  : > err
  "$PROGRAM" run rack.csv --breaker 6 --duration 1s --stress sh "$@" > out 2> err &
  orchestrator=$!
}

# A healthy shell also sleeps in the kernel whenever it starts a command, so its state isn't enough.
is_stuck() { [ -e sticking ] && stays_in_kernel "$(cat stuck.pid)"; }

expect_row() { grep -q "$1" out || { echo "expected a row like '$1', but got: $(cat out)"; exit 1; }; }

# Says when a's child gets stuck, why it's killed, and whether it stays or goes 3 s after that.
try_case() {
  lock_fifo
  case $1 in
    starting) write_rack stick ;;
    running) write_rack 'echo beat; stick' ;;
    exiting) write_rack "trap stick TERM" ;;
  esac

  if [ "$2" = hang ]; then
    start --hang-after 2s --record rec
    await grep -q '^warn: hang' err
  else
    start --record rec
    await is_stuck
    sleep 0.5
    kill -TERM "$orchestrator"
  fi

  # While the child is there, it hasn't ended in the log or the record, and the run waits for it.
  killed_at=$(date +%s)
  sleep 3
  is_stuck || { echo "the child isn't stuck: $(cat err out)"; exit 1; }
  if grep 'child=' err || "$PROGRAM" report rec | grep ': ' || is_gone "$orchestrator"; then
    echo "the child was taken to have ended"
    exit 1
  fi

  [ "$3" = stays ] || unlock_fifo
  case $2-$3 in
    hang-goes)
      expect_exit_of "$orchestrator" 0
      expect_row '^a     passed         1  hung after .*: signal 9$'
      ;;
    signal-goes)
      expect_exit_of "$orchestrator" 143
      expect_text out '0 passed, 0 failed, 2 unfinished'
      ;;
    *-stays)
      expect_exit_of "$orchestrator" "$([ "$2" = hang ] && echo 1 || echo 143)"
      waited=$(($(date +%s) - killed_at))
      [ "$waited" -ge 9 ] && [ "$waited" -le 13 ] || { echo "it waited for $waited s"; exit 1; }
      expect_row '^a     failed             0  .*: no exit was seen$'
      if grep ended out; then exit 1; fi
      expect_text out 'b     unfinished         0'

      start --record rec
      expect_exit_of "$orchestrator" 2
      expect_text err 'a child of a outlived its kill'

      unlock_fifo
      await is_gone "$(cat stuck.pid)"
      start --record rec --retest a
      expect_exit_of "$orchestrator" 0
      ;;
  esac

  [ ! -e overlap ] || { echo "a child was started beside the stuck one"; exit 1; }
}

is_listed_without_a_record() {
  lock_fifo
  write_rack 'echo beat; stick'
  start
  await is_stuck
  kill -TERM "$orchestrator"
  expect_exit_of "$orchestrator" 143
  expect_row '^a     failed             0  still there after .*: no exit was seen$'
}

for when in starting running exiting; do
  for cause in hang signal; do
    set -- "$@" "try_case $when $cause stays" "try_case $when $cause goes"
  done
done

run_side_by_side "$@" is_listed_without_a_record
