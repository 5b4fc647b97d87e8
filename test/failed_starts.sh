#!/bin/sh
# Tests that no node is failed because this machine can't start its child.
set -eu
. "$(dirname "$0")/helpers.sh"

write_rack() {
  echo name,idle,surge,stress,ramp > rack.csv
  seq -f 'n%g,10,30,20,100ms' "$1" >> rack.csv
}

# Runs the rack under a hard limit on open files.
burn_with_files() (
  ulimit -n "$1"
  shift
  exec "$PROGRAM" run rack.csv --breaker 100000 --duration "$@"
)

# Only about half of these children can be running at once.
write_rack 400
expect_exit 0 burn_with_files 1024 3s
expect_text err 'too many files are open'
expect_text out '400 passed, 0 failed'
[ "$(grep -c ' passed  *0  ran the full duration: exit code 0$' out)" = 400 ]
[ "$(wc -l < out)" = 402 ]

# A save needs files too, and gets those of the child that has just ended.
expect_exit 0 burn_with_files 1024 3s --record rec
expect_text err 'too many files are open'
[ "$(grep -c not_saved err)" = 0 ]
"$PROGRAM" report rec | diff out -

# Here there's room for only one, so each start needs the files of the child that has just ended.
write_rack 4
expect_exit 0 burn_with_files 18 200ms
expect_text err 'too many files are open'

write_rack 2
echo '#!/no/such/interpreter' > burn
chmod +x burn
expect_exit 1 "$PROGRAM" run rack.csv --breaker 100 --duration 3s --stress ./burn
expect_text err 'no such file or folder'
diff - out <<END
NODE  RESULT      RESTARTS  CHILDREN
n1    unfinished         0
n2    unfinished         0
0 passed, 0 failed, 2 unfinished
END

# The first child of n1 moves the program away and crashes, and n2 puts it back as it exits.
cat > burn <<'END'
#!/bin/sh
if [ "$1 $2" = 'n1 1' ]; then
  until [ -e n2.begun ]; do sleep 0.1; done
  mv burn away
  exit 3
fi

trap '[ -e burn ] || mv away burn; exit 0' TERM
touch "$1.begun"
while :; do echo alive; sleep 0.1; done
END
expect_exit 0 "$PROGRAM" run rack.csv --breaker 100 --duration 2s --restarts 1 --stress ./burn
[ "$(grep -c '^warn: not_started .*node="n1"' err)" = 1 ]
diff - out <<END
NODE  RESULT  RESTARTS  CHILDREN
n1    passed         1  ended early after 0s: exit code 3
                        ran the full duration: exit code 0
n2    passed         0  ran the full duration: exit code 0
2 passed, 0 failed
END
