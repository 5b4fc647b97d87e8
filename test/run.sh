#!/bin/sh
# Tests the built program, $PROGRAM, with real children and signals. It runs in an empty folder.
set -eu
. "$(dirname "$0")/helpers.sh"

cat > rack.csv <<END
name,idle,surge,stress,ramp,faults
good,100,500,300,200ms,
flaky,100,500,300,200ms,hang@0s
broken,100,500,300,200ms,crash@0s crash@100ms
END

expect_exit 1 "$PROGRAM" run rack.csv --breaker 1100 --duration 1s --hang-after 3s --restarts 1
expect_text out 'good    passed         0'
expect_text out 'flaky   passed         1  hung after'
expect_text out 'broken  failed         1  ended early after'
expect_text err 'said="simulated crash"'

# A stress program with a worker process. The node named quitter exits cleanly when the file quit
# appears, without being asked to. If the file hang appears, it hangs, but still answers SIGTERM.
cat > burn <<'END'
#!/bin/sh
trap 'exit 0' TERM
sleep 60 &
echo $! > "$1.worker"
echo $$ > "$1.pid"
until [ "$1" = quitter ] && [ -e quit ]; do
  echo alive
  if [ "$1" = quitter ] && [ -e hang ]; then echo "last words"; wait; fi
  sleep 0.2
done
END
chmod +x burn
printf 'name,idle,surge,stress,ramp\nsteady,1,2,2,0s\nquitter,1,2,2,0s\n' > pair.csv

start_pair() {
  : > err
  "$PROGRAM" run pair.csv --breaker 4 --stress ./burn "$@" > out 2> err &
  orchestrator=$!
  await grep -q 'surge.*steady' err
  await grep -q 'surge.*quitter' err
}

# While the orchestrator is suspended, both the duration and the hang limit run out. That mustn't
# fail the healthy node, or pass the one that quit meanwhile.
start_pair --duration 4s --hang-after 3s --restarts 0
kill -STOP "$orchestrator"
touch quit
sleep 5
kill -CONT "$orchestrator"
wait "$orchestrator" || [ $? = 1 ]
expect_text out 'steady   passed'
expect_text out 'quitter  failed         0  ended early'
is_gone "$(cat steady.worker)"
rm quit

# Nor does a node pass if it hung meanwhile, though its last words are only read afterward.
start_pair --duration 6s --hang-after 3s --restarts 0
kill -STOP "$orchestrator"
touch hang
sleep 6
kill -CONT "$orchestrator"
wait "$orchestrator" || [ $? = 1 ]
expect_text out 'steady   passed'
expect_text out 'quitter  failed         0  hung'
rm hang

# A child's exit counts even if a process that it didn't start has its output open, as a daemon that
# was handed it would. Here that's this script.
start_pair --duration 3s --restarts 0
exec 3> "/proc/$(cat steady.pid)/fd/1" 4> "/proc/$(cat quitter.pid)/fd/1"
touch quit
await is_gone "$orchestrator"
exec 3>&- 4>&-
wait "$orchestrator" || [ $? = 1 ]
expect_text out 'steady   passed'
expect_text out 'quitter  failed         0  ended early'
rm quit

# However the orchestrator ends, even its children's workers end with it.
for signal in KILL TERM; do
  start_pair --duration 1m
  kill "-$signal" "$orchestrator"
  wait "$orchestrator" || [ $? -gt 128 ]
  await is_gone "$(cat steady.worker)"
  await is_gone "$(cat quitter.worker)"
done
expect_text out '0 passed, 0 failed, 2 unfinished'

# Several times as many nodes as a real rack holds, with a tenth of them crashing once.
awk 'BEGIN {
  print "name,idle,surge,stress,ramp,faults"
  for (n = 0; n < 250; n++) print "n" n ",100," 400 + n ",300,100ms," (n % 10 ? "" : "crash@0s")
}' > large.csv
expect_exit 0 "$PROGRAM" run large.csv --breaker 75100 --duration 3s
expect_text out '250 passed, 0 failed'
[ "$(grep -c '^info: restart' err)" = 25 ]

# After a suspension, more children have output waiting than one wait can read. None of them is hung.
cut -d, -f1-5 large.csv > healthy.csv
: > err
"$PROGRAM" run healthy.csv --breaker 200000 --duration 4s --hang-after 3s --restarts 0 > out 2> err &
orchestrator=$!
await have_begun 250
kill -STOP "$orchestrator"
sleep 4
kill -CONT "$orchestrator"
wait "$orchestrator" || { echo "healthy nodes didn't pass: $(tail -n 1 out)"; exit 1; }
expect_text out '250 passed, 0 failed'
