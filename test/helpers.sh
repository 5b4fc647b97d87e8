# What the scripts in this folder share. They test the built program, $PROGRAM, with real children.
#
# Each case is a function, and runs in an empty folder of its own. There the rack is rack.csv, any
# record is rack.rec, and what the program prints goes to the files out and err.

fail() { echo "$*"; exit 1; }

# Each argument is a case. Exits with 1 if any of them fails.
run_side_by_side() {
  pids=
  for case; do
    mkdir "$case"
    (cd "$case"; $case) > "$case.log" 2>&1 &
    pids="$pids $!"
  done

  failed=0
  for pid in $pids; do
    wait "$pid" || { failed=1; echo "failed: $1"; }
    grep -H '' "$1.log" || true
    shift
  done

  [ "$failed" = 0 ] || exit 1
}

# The same, for cases that would load the machine too much together.
run_in_turn() {
  for turn; do run_side_by_side "$turn"; done
}

## Racks and their children

# Takes the idle, surge, stress and ramp cells that all the nodes have, and then their names.
write_rack() {
  cells=$1
  shift
  echo name,idle,surge,stress,ramp > rack.csv
  printf "%s,$cells\n" "$@" >> rack.csv
}

usual_cells=100,500,300,200ms

# Gives the rack a node with this name, whose script is on standard input. With `--stress sh`, a
# node's child runs the file that has its name, and $1 is the attempt's number.
add_node() {
  [ -e rack.csv ] || echo name,idle,surge,stress,ramp > rack.csv
  echo "$1,$usual_cells" >> rack.csv
  cat > "$1"
}

# These are pieces of such scripts. The last leaves the process ids in NODE.pid and NODE.worker.
beat='while :; do echo beat; sleep 0.1; done'
healthy="trap 'exit 0' TERM; $beat"
start_worker='sleep 60 & echo $! > "$0.worker"; echo $$ > "$0.pid"'

## Running the program

burn() { "$PROGRAM" run rack.csv "$@"; }

# The same in the background, as the process $orchestrator. A shell's background job would
# otherwise ignore Ctrl-C.
start_burn() {
  : > err
  env --default-signal=INT "$PROGRAM" run rack.csv "$@" > out 2> err &
  orchestrator=$!
}

# Waits for up to 20 s until the command succeeds.
await() {
  tries=0
  until "$@"; do
    tries=$((tries + 1))
    [ "$tries" -lt 200 ] || fail "gave up waiting for: $*"
    sleep 0.1
  done
}

is_gone() { ! grep -qs '^State:.[^Z]' "/proc/$1/status"; }

# Whether the log shows that this many children have printed something.
have_begun() { [ "$(grep -c '^info: surge' err)" -ge "$1" ]; }

## Checks

# Takes an exit code, and then the command that has to end with it.
expect_exit() {
  expected_code=$1
  shift
  code=0
  "$@" > out 2> err || code=$?
  [ "$code" = "$expected_code" ] ||
    fail "$*: expected exit code $expected_code, but got $code: $(cat err)"
}

# Waits for the background job $1, and checks that its exit code is one of the other arguments.
expect_exit_of() {
  code=0
  wait "$1" 2> /dev/null || code=$?
  shift
  for expected_code; do
    if [ "$code" = "$expected_code" ]; then return; fi
  done

  fail "expected exit code $*, but got $code: $(cat out)"
}

expect_text() { grep -qF -- "$2" "$1" || fail "expected '$2' in $1, but got: $(cat "$1")"; }

# Takes a file, a pattern, and how many of the file's lines have to match it.
expect_count() {
  count=$(grep -c -- "$2" "$1" || true)
  [ "$count" = "$3" ] || fail "expected $3 lines like '$2' in $1, but got $count: $(cat "$1")"
}

# The whole final list is on standard input.
expect_list() { diff - out; }

# Checks that `report` exits with $1, and prints the list that the run just did. The record is
# rack.rec, or else $2.
expect_report() {
  mv out listed
  expect_exit "$1" "$PROGRAM" report "${2:-rack.rec}"
  expect_list < listed
}

# Takes what the message has to say, and then the command. That has to start nothing, and leave any
# record as it was.
expect_refusal() {
  cause=$1
  shift
  [ ! -e rack.rec ] || cp rack.rec before
  expect_exit 2 "$@"
  expect_text err "$cause"
  expect_count out '' 0
  expect_count err '^info: start' 0
  if [ -e before ] || [ -e rack.rec ]; then cmp before rack.rec; fi
}
