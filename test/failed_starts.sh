#!/bin/sh
# Tests that no node is failed because this machine can't start its child.
set -eu
. "$(dirname "$0")/helpers.sh"

# Runs a rack of $1 nodes under a hard limit of $2 open files. Then come more options.
burn_with_files() (
  write_rack 10,30,20,100ms $(seq -f 'n%g' "$1")
  ulimit -n "$2"
  shift 2
  exec "$PROGRAM" run rack.csv --breaker 100000 "$@"
)

# Only about half of these children can be running at once.
too_few_files() {
  expect_exit 0 burn_with_files 400 1024 --duration 3s
  expect_text err 'too many files are open'
  expect_text out '400 passed, 0 failed'
  expect_count out ' passed  *0  ran the full duration: exit code 0$' 400
  expect_count out '' 402
}

# A save needs files too, and gets those of the child that has just ended.
too_few_files_with_a_record() {
  expect_exit 0 burn_with_files 400 1024 --duration 3s --record rack.rec
  expect_text err 'too many files are open'
  expect_count err not_saved 0
  expect_report 0
}

# Each start needs the files of the child that has just ended.
files_for_only_one_child() {
  expect_exit 0 burn_with_files 4 18 --duration 200ms
  expect_text err 'too many files are open'
}

write_broken_program() {
  echo '#!/no/such/interpreter' > broken
  chmod +x broken
}

program_never_starts() {
  write_rack 10,30,20,100ms n1 n2
  write_broken_program
  expect_exit 1 burn --breaker 100 --duration 3s --stress ./broken
  expect_text err 'no such file or folder'
  expect_list <<END
NODE  RESULT      RESTARTS  CHILDREN
n1    unfinished         0
n2    unfinished         0
0 passed, 0 failed, 2 unfinished
END
}

nothing_is_recorded_of_a_failed_start() {
  write_rack "$usual_cells" a b
  write_broken_program
  expect_exit 1 burn --breaker 600 --duration 500ms --stress ./broken --record rack.rec
  expect_text err not_started
  expect_list <<END
NODE  RESULT      RESTARTS  CHILDREN
a     unfinished         0
b     unfinished         0
0 passed, 0 failed, 2 unfinished
END
  expect_report 1
  expect_refusal record "$PROGRAM" report rack.csv
}

# The first child of n1 moves the program away and crashes, and n2 puts it back as it exits.
program_is_missing_for_a_while() {
  write_rack 10,30,20,100ms n1 n2
  cat > stress <<'END'
#!/bin/sh
if [ "$1 $2" = 'n1 1' ]; then
  until [ -e n2.begun ]; do sleep 0.1; done
  mv stress away
  exit 3
fi

trap '[ -e stress ] || mv away stress; exit 0' TERM
touch "$1.begun"
while :; do echo alive; sleep 0.1; done
END
  chmod +x stress
  expect_exit 0 burn --breaker 100 --duration 2s --restarts 1 --stress ./stress
  expect_count err '^warn: not_started .*node="n1"' 1
  expect_list <<END
NODE  RESULT  RESTARTS  CHILDREN
n1    passed         1  ended early after 0s: exit code 3
                        ran the full duration: exit code 0
n2    passed         0  ran the full duration: exit code 0
2 passed, 0 failed
END
}

run_in_turn too_few_files too_few_files_with_a_record files_for_only_one_child \
  program_never_starts nothing_is_recorded_of_a_failed_start program_is_missing_for_a_while
