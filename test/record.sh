#!/bin/sh
# Tests keeping a record, carrying on from it and retesting, with real children.
set -eu
. "$(dirname "$0")/helpers.sh"

# Each node's child is the shell script that has its name.
burn() { "$PROGRAM" run rack.csv --restarts 1 --stress sh --record rack.rec "$@"; }

write_rack() {
  echo name,idle,surge,stress,ramp > rack.csv
  printf '%s,100,500,300,200ms\n' "$@" >> rack.csv
}

expect_refusal() {
  cause=$1
  shift
  cp rack.rec before
  expect_exit 2 "$@"
  expect_text err "$cause"
  cmp before rack.rec
  [ ! -s out ]
}

beat='while :; do echo beat; sleep 0.1; done'
healthy="trap 'exit 0' TERM; $beat"

write_rack web gpu
echo "$healthy" > web
echo 'exit $((2 + $1))' > gpu
cat > list <<END
NODE  RESULT  RESTARTS  CHILDREN
web   passed         0  ran the full duration: exit code 0
gpu   failed         1  ended early after 0s: exit code 3
                        ended early after 0s: exit code 4
1 passed, 1 failed
END
expect_exit 1 burn --breaker 1000 --duration 1s
diff list out

# Neither node is run again, though each would now end the other way.
echo 'exit 9' > web
echo "$healthy" > gpu
expect_exit 1 burn --breaker 1000 --duration 1000ms
diff list out

expect_refusal duration burn --breaker 1000 --duration 2s --retest gpu

echo "[ \"\$1\" = 1 ] && exit 5; $healthy" > gpu
expect_exit 0 burn --breaker 1000 --duration 1s --retest gpu
diff - out <<END
NODE  RESULT  RESTARTS  CHILDREN
web   passed         0  ran the full duration: exit code 0
gpu   passed         1  before retest: ended early after 0s: exit code 3
                        before retest: ended early after 0s: exit code 4
                        ended early after 0s: exit code 5
                        ran the full duration: exit code 0
2 passed, 0 failed
END

# The finished nodes' idle draw leaves room for only one of the new ones at a time.
write_rack db1 gpu db2 web
echo "mkdir busy || exit 9; trap 'rmdir busy; exit 0' TERM; $beat" | tee db1 > db2
expect_exit 0 burn --breaker 900 --duration 1s
diff - out <<END
NODE  RESULT  RESTARTS  CHILDREN
db1   passed         0  ran the full duration: exit code 0
gpu   passed         1  before retest: ended early after 0s: exit code 3
                        before retest: ended early after 0s: exit code 4
                        ended early after 0s: exit code 5
                        ran the full duration: exit code 0
db2   passed         0  ran the full duration: exit code 0
web   passed         0  ran the full duration: exit code 0
4 passed, 0 failed
END

echo "$healthy" > gpu
cat > list <<END
NODE  RESULT  RESTARTS  CHILDREN
db1   passed         0  ran the full duration: exit code 0
gpu   passed         0  before retest: ended early after 0s: exit code 3
                        before retest: ended early after 0s: exit code 4
                        before retest: ended early after 0s: exit code 5
                        before retest: ran the full duration: exit code 0
                        ran the full duration: exit code 0
db2   passed         0  ran the full duration: exit code 0
web   failed         1  before retest: ran the full duration: exit code 0
                        ended early after 0s: exit code 9
                        ended early after 0s: exit code 9
3 passed, 1 failed
END
expect_exit 1 burn --breaker 1200 --duration 1s --retest web --retest gpu
diff list out

write_rack db1 gpu web
expect_refusal db2 burn --breaker 1000 --duration 1s --retest web

expect_exit 1 "$PROGRAM" report rack.rec
diff list out
