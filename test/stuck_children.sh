#!/bin/sh
# Tests real children that outlive their kill, because they're asleep in the kernel.
set -eu
. "$(dirname "$0")/helpers.sh"

is_in_kernel() { grep -qs '^State:.D' "/proc/$1/status"; }

# Any process can be in that state for a moment, as when it waits for the disk.
stays_in_kernel() { is_in_kernel "$1" && sleep 0.1 && is_in_kernel "$1"; }

is_fifo_locked() {
  (: <> fifo) &
  sleep 0.1
  stays_in_kernel $!
}

# Until `unlock_fifo`, whatever opens the FIFO can't be killed. A splice holds the FIFO's lock while
# it waits for data.
lock_fifo() {
  mkfifo fifo
  timeout 60 python3 -c 'import os, socket
a, b = socket.socketpair()
os.splice(a.fileno(), os.open("fifo", os.O_RDWR), 1)' &
  locker=$!
  trap unlock_fifo EXIT
  await is_fifo_locked
}

unlock_fifo() { kill "$locker" 2> /dev/null || true; }

if ! (lock_fifo); then
  echo "this machine can't make a process that outlives its kill" > "$SKIP_FILE"
  exit 0
fi

# Only one of a and b has room at a time. a's first child runs the commands in $1, which can call
# `stick`. Any other child leaves the file overlap if that one is still there.
write_sticking_pair() {
  cat > b <<END
grep -qs '^State:.[^Z]' "/proc/\$(cat stuck.pid)/status" && touch overlap
$healthy
END
  cat - b > a <<END
stick() { : > sticking; : <> fifo; }
if [ ! -e stuck.pid ]; then echo \$\$ > stuck.pid; $1; $beat; fi
END
  write_rack 1,5,5,0s a b
}

start_pair() { start_burn --breaker 6 --duration 1s --stress sh "$@"; }

# A healthy shell also sleeps in the kernel whenever it starts a command, so its state isn't enough.
is_stuck() { [ -e sticking ] && stays_in_kernel "$(cat stuck.pid)"; }

expect_row() { grep -q "$1" out || fail "expected a row like '$1', but got: $(cat out)"; }

# Says when a's child gets stuck, why it's killed, and whether it stays or goes 3 s after that.
try_case() {
  lock_fifo
  case $1 in
    starting) write_sticking_pair stick ;;
    running) write_sticking_pair 'echo beat; stick' ;;
    exiting) write_sticking_pair "trap stick TERM" ;;
  esac

  if [ "$2" = hang ]; then
    start_pair --hang-after 2s --record rack.rec
    await grep -q '^warn: hang' err
  else
    start_pair --record rack.rec
    await is_stuck
    sleep 0.5
    kill -TERM "$orchestrator"
  fi

  # While the child is there, it hasn't ended in the log or the record, and the run waits for it.
  killed_at=$(date +%s)
  sleep 3
  is_stuck || fail "the child isn't stuck: $(cat err out)"
  if grep 'child=' err || "$PROGRAM" report rack.rec | grep ': ' || is_gone "$orchestrator"; then
    fail "the child was taken to have ended"
  fi

  [ "$3" = stays ] || unlock_fifo
  case $2-$3 in
    hang-goes)
      expect_exit_of "$orchestrator" 0
      expect_row '^a     passed         1  hung after .*: signal 9$'
      ;;
    signal-goes)
      expect_exit_of "$orchestrator" 143
      expect_text out '0 passed, 0 failed, 2 unfinished'
      ;;
    *-stays)
      expect_exit_of "$orchestrator" "$([ "$2" = hang ] && echo 1 || echo 143)"
      waited=$(($(date +%s) - killed_at))
      [ "$waited" -ge 9 ] && [ "$waited" -le 13 ] || fail "it waited for $waited s"
      expect_row '^a     failed             0  .*: no exit was seen$'
      expect_count out ended 0
      expect_text out 'b     unfinished         0'

      start_pair --record rack.rec
      expect_exit_of "$orchestrator" 2
      expect_text err 'a child of a outlived its kill'

      unlock_fifo
      await is_gone "$(cat stuck.pid)"
      start_pair --record rack.rec --retest a
      expect_exit_of "$orchestrator" 0
      ;;
  esac

  [ ! -e overlap ] || fail "a child was started beside the stuck one"
}

is_listed_without_a_record() {
  lock_fifo
  write_sticking_pair 'echo beat; stick'
  start_pair
  await is_stuck
  kill -TERM "$orchestrator"
  expect_exit_of "$orchestrator" 143
  expect_row '^a     failed             0  still there after .*: no exit was seen$'
}

for when in starting running exiting; do
  for cause in hang signal; do
    set -- "$@" "try_case $when $cause stays" "try_case $when $cause goes"
  done
done

run_side_by_side "$@" is_listed_without_a_record
