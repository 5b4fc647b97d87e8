# What the scripts in this folder share.

# Runs a command, saves what it prints in the files out and err, and checks its exit code.
expect_exit() {
  expected_code=$1
  shift
  code=0
  "$@" > out 2> err || code=$?
  if [ "$code" != "$expected_code" ]; then
    echo "$*: expected exit code $expected_code, but got $code: $(cat err)"
    exit 1
  fi
}

# Waits for the background job $1, and checks that its exit code is $2.
expect_exit_of() {
  code=0
  wait "$1" 2> /dev/null || code=$?
  [ "$code" = "$2" ] || { echo "expected exit code $2, but got $code: $(cat out)"; exit 1; }
}

expect_text() {
  grep -qF -- "$2" "$1" || { echo "expected '$2' in $1, but got: $(cat "$1")"; exit 1; }
}

# Waits for up to 20 s until the command succeeds.
await() {
  tries=0
  until "$@"; do
    tries=$((tries + 1))
    [ "$tries" -lt 200 ] || { echo "gave up waiting for: $*"; exit 1; }
    sleep 0.1
  done
}

is_gone() { ! grep -qs '^State:.[^Z]' "/proc/$1/status"; }

# Whether the log in the file err shows that this many children have printed something.
have_begun() { [ "$(grep -c '^info: surge' err)" -ge "$1" ]; }

# Gives the rack a node with this name, whose script is on standard input.
add_node() {
  [ -e rack.csv ] || echo name,idle,surge,stress,ramp > rack.csv
  echo "$1,100,500,300,200ms" >> rack.csv
  cat > "$1"
}

# Each argument is a command, which is run in a folder of its own. Exits with 1 if any of them fails.
run_side_by_side() {
  pids=
  for case; do
    mkdir "$case"
    (cd "$case"; $case) > "$case.log" 2>&1 &
    pids="$pids $!"
  done

  failed=0
  for pid in $pids; do
    wait "$pid" || { failed=1; echo "failed: $1"; }
    shift
  done

  grep '' ./*.log || true
  exit "$failed"
}
