#!/bin/sh
# Tests that a run can be carried on after real signals, and copes with a real disk.
set -eu
. "$(dirname "$0")/helpers.sh"

# A child crashes if there's a file with its node's name and its attempt's number.
cat > burn <<'END'
#!/bin/sh
trap 'exit 0' TERM
echo $$ > "$1.pid"
[ -e "$1.stalls" ] && sleep 60
[ -e "$1.$2" ] && exit $((2 + $2))
while :; do echo alive; sleep 0.1; done
END
chmod +x burn

# A shell's background job would otherwise ignore Ctrl-C.
start_unrecorded() {
  : > err
  env --default-signal=INT "$PROGRAM" run rack.csv --stress ./burn "$@" > out 2> err &
  orchestrator=$!
}

start() { start_unrecorded --record rec "$@"; }

await_signal_exit() { wait "$orchestrator" || [ $? -gt 128 ]; }

# A shutdown signals the children too. Their exits may be waiting before the signal is noticed.
printf 'name,idle,surge,stress,ramp\na,1,2,2,0s\nb,1,2,2,0s\n' > rack.csv
cat > list <<END
NODE  RESULT      RESTARTS  CHILDREN
a     unfinished         0
b     unfinished         0
0 passed, 0 failed, 2 unfinished
END
for starter in start_unrecorded start; do
  "$starter" --breaker 4 --duration 1m --restarts 0
  await have_begun 2
  kill -STOP "$orchestrator"
  kill -TERM "$(cat a.pid)" "$(cat b.pid)"
  await is_gone "$(cat a.pid)"
  await is_gone "$(cat b.pid)"
  kill -TERM "$orchestrator"
  kill -CONT "$orchestrator"
  await_signal_exit
  diff list out
done
expect_exit 1 "$PROGRAM" report rec
diff list out

# Of two children that had been asked to exit, the one that did so with 0 keeps its pass.
cat > lingers <<'END'
#!/bin/sh
trap 'trap - TERM; echo $$ > "$1.asked"; until [ -e "$1.go" ]; do sleep 0.1; done; exit 0' TERM
while :; do echo alive; sleep 0.1; done
END
chmod +x lingers
"$PROGRAM" run rack.csv --stress ./lingers --breaker 4 --duration 100ms --restarts 0 > out 2> err &
orchestrator=$!
await test -s a.asked -a -s b.asked
kill -STOP "$orchestrator"
touch a.go
kill -TERM "$(cat b.asked)"
await is_gone "$(cat a.asked)"
await is_gone "$(cat b.asked)"
kill -TERM "$orchestrator"
kill -CONT "$orchestrator"
await_signal_exit
expect_text out 'a     passed'
expect_text out '1 passed, 0 failed, 1 unfinished'

# A logout can send two signals, and the second comes while the children are being killed.
{ echo name,idle,surge,stress,ramp; seq -f 'n%g,1,2,2,0s' 100; } > rack.csv
start_unrecorded --breaker 200 --duration 1h
await have_begun 100
kill -TERM "$orchestrator"
sleep 0.002
kill -HUP "$orchestrator" 2> /dev/null || true  # It may have finished.
await_signal_exit
expect_text out '0 passed, 0 failed, 100 unfinished'
[ "$(wc -l < out)" = 102 ]

# However often it's stopped, during the burn-in and then a retest, it ends as one run would.
rm rec
printf 'name,idle,surge,stress,ramp\na,1,3,2,50ms\nb,1,3,2,50ms\nc,1,3,2,50ms\n' > rack.csv
touch b.1 c.1 c.2 c.3

stop_repeatedly() {
  for delay in 0.01 0.02 0.03 0.05 0.08 0.1 0.2 0.3 0.4 0.45 0.5; do
    for signal in KILL INT; do
      start --breaker 5 --duration 300ms
      sleep "$delay"
      kill "-$signal" "$orchestrator" 2> /dev/null || true  # It may have finished.
      wait "$orchestrator" || [ $? != 2 ]
      [ ! -e rec ] || expect_exit 1 "$PROGRAM" report rec
    done
  done

  expect_exit 1 "$PROGRAM" run rack.csv --stress ./burn --record rec --breaker 5 --duration 300ms
}

stop_repeatedly
rm b.1
touch b.stalls
start --breaker 5 --duration 300ms --retest b
await grep -q '^info: start' err
kill -KILL "$orchestrator"
await_signal_exit
expect_exit 1 "$PROGRAM" report rec
expect_text out 'b     unfinished         0  before retest: '
rm b.stalls
stop_repeatedly
diff - out <<END
NODE  RESULT  RESTARTS  CHILDREN
a     passed         0  ran the full duration: exit code 0
b     passed         0  before retest: ended early after 0s: exit code 3
                        before retest: ran the full duration: exit code 0
                        ran the full duration: exit code 0
c     failed         2  ended early after 0s: exit code 3
                        ended early after 0s: exit code 4
                        ended early after 0s: exit code 5
2 passed, 1 failed
END

# No other run gets in between one save and the next, by any name.
rm rec
echo name,idle,surge,stress,ramp > rack.csv
echo c,1,2,2,0s >> rack.csv
touch $(seq -f 'c.%g' 100)
ln -s rec link
start --breaker 5 --duration 1h --restarts 100
await grep -q '^warn: failure' err
until grep -q '^info: surge' err; do
  code=0
  "$PROGRAM" run rack.csv --stress ./burn --record link --breaker 5 --duration 1s 2> other || code=$?
  [ "$code" = 2 ]
  expect_text other 'another run is using it'
done
kill -INT "$orchestrator"
await_signal_exit
[ "$(grep -c not_saved err)" = 0 ]

# The first child moves the record's folder away. If the second puts it back, nothing is lost.
cat > move <<'END'
[ "$1" = 1 ] && mv kept away
[ "$1" = 2 ] && [ -e mend ] && mv away kept
exit 7
END
printf 'name,idle,surge,stress,ramp\nmove,1,2,2,0s\n' > rack.csv
burn_in_folder() { "$PROGRAM" run rack.csv --stress sh --record kept/rec --breaker 2 --duration 1s; }
mkdir kept
expect_exit 3 burn_in_folder
expect_text out '0 passed, 1 failed'
[ "$(grep -c '^error: not_saved' err)" = 3 ]

mv away kept
touch mend
expect_exit 1 burn_in_folder
[ "$(grep -c '^error: not_saved' err)" = 1 ]
"$PROGRAM" report kept/rec | diff out -
[ "$(ls -A kept)" = rec ]
