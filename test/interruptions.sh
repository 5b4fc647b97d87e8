#!/bin/sh
# Tests that a run can be carried on after real signals.
set -eu
. "$(dirname "$0")/helpers.sh"

# Notes each start. A child crashes if there's a file with its node's name and its attempt's number.
cat > burn <<'END'
#!/bin/sh
trap 'exit 0' TERM
echo $$ > "$1.pid"
echo "$1 $2" >> starts
[ -e "$1.$2" ] && exit $((2 + $2))
while :; do echo alive; sleep 0.1; done
END
chmod +x burn

start() {
  : > err
  "$PROGRAM" run rack.csv --stress ./burn --record rec "$@" > out 2> err &
  orchestrator=$!
}

await_signal_exit() { wait "$orchestrator" || [ $? -gt 128 ]; }

# A shutdown signals the children too. Their exits may be waiting before the signal is noticed.
printf 'name,idle,surge,stress,ramp\na,1,2,2,0s\nb,1,2,2,0s\n' > rack.csv
start --breaker 4 --duration 1m --restarts 0
await have_begun 2
kill -STOP "$orchestrator"
kill -TERM "$(cat a.pid)" "$(cat b.pid)"
await is_gone "$(cat a.pid)"
await is_gone "$(cat b.pid)"
kill -TERM "$orchestrator"
kill -CONT "$orchestrator"
await_signal_exit
expect_exit 1 "$PROGRAM" report rec
diff - out <<END
NODE  RESULT      RESTARTS  CHILDREN
a     unfinished         0
b     unfinished         0
0 passed, 0 failed, 2 unfinished
END
