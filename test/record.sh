#!/bin/sh
# Tests keeping a record on a real disk, carrying on from it and retesting.
set -eu
. "$(dirname "$0")/helpers.sh"

carry_on() { burn --restarts 1 --stress sh --record rack.rec "$@"; }

# Each run here starts from the record that the one before it left.
one_record_through_many_runs() {
  write_rack "$usual_cells" web gpu
  echo "$healthy" > web
  echo 'exit $((2 + $1))' > gpu
  cat > list <<END
NODE  RESULT  RESTARTS  CHILDREN
web   passed         0  ran the full duration: exit code 0
gpu   failed         1  ended early after 0s: exit code 3
                        ended early after 0s: exit code 4
1 passed, 1 failed
END
  expect_exit 1 carry_on --breaker 1000 --duration 1s
  expect_list < list

  # Neither node is run again, though each would now end the other way.
  echo 'exit 9' > web
  echo "$healthy" > gpu
  expect_exit 1 carry_on --breaker 1000 --duration 1000ms
  expect_list < list

  expect_refusal duration carry_on --breaker 1000 --duration 2s --retest gpu

  echo "[ \"\$1\" = 1 ] && exit 5; $healthy" > gpu
  expect_exit 0 carry_on --breaker 1000 --duration 1s --retest gpu
  expect_list <<END
NODE  RESULT  RESTARTS  CHILDREN
web   passed         0  ran the full duration: exit code 0
gpu   passed         1  before retest: ended early after 0s: exit code 3
                        before retest: ended early after 0s: exit code 4
                        ended early after 0s: exit code 5
                        ran the full duration: exit code 0
2 passed, 0 failed
END

  # The finished nodes' idle draw leaves room for only one of the new ones at a time.
  write_rack "$usual_cells" db1 gpu db2 web
  echo "mkdir busy || exit 9; trap 'rmdir busy; exit 0' TERM; $beat" | tee db1 > db2
  expect_exit 0 carry_on --breaker 900 --duration 1s
  expect_list <<END
NODE  RESULT  RESTARTS  CHILDREN
db1   passed         0  ran the full duration: exit code 0
gpu   passed         1  before retest: ended early after 0s: exit code 3
                        before retest: ended early after 0s: exit code 4
                        ended early after 0s: exit code 5
                        ran the full duration: exit code 0
db2   passed         0  ran the full duration: exit code 0
web   passed         0  ran the full duration: exit code 0
4 passed, 0 failed
END

  echo "$healthy" > gpu
  cat > list <<END
NODE  RESULT  RESTARTS  CHILDREN
db1   passed         0  ran the full duration: exit code 0
gpu   passed         0  before retest: ended early after 0s: exit code 3
                        before retest: ended early after 0s: exit code 4
                        before retest: ended early after 0s: exit code 5
                        before retest: ran the full duration: exit code 0
                        ran the full duration: exit code 0
db2   passed         0  ran the full duration: exit code 0
web   failed         1  before retest: ran the full duration: exit code 0
                        ended early after 0s: exit code 9
                        ended early after 0s: exit code 9
3 passed, 1 failed
END
  expect_exit 1 carry_on --breaker 1200 --duration 1s --retest web --retest gpu
  expect_list < list

  write_rack "$usual_cells" db1 gpu web
  expect_refusal db2 carry_on --breaker 1000 --duration 1s --retest web

  expect_exit 1 "$PROGRAM" report rack.rec
  expect_list < list
}

# No other run gets in between one save and the next, by any name.
second_run_is_kept_out() {
  echo "[ \"\$1\" -le 100 ] && exit 3; $healthy" | add_node a
  ln -s rack.rec link
  start_burn --stress sh --record rack.rec --breaker 500 --duration 1h --restarts 100
  await grep -q '^warn: failure' err
  until have_begun 1; do
    burn --stress sh --record link --breaker 500 --duration 1s 2> other &
    expect_exit_of $! 2
    expect_text other 'another run is using it'
  done

  kill -INT "$orchestrator"
  expect_exit_of "$orchestrator" 130
  expect_count err not_saved 0
}

# The first child moves the record's folder away. If the second puts it back, nothing is lost.
folder_is_moved_away() {
  add_node a <<'END'
[ "$1" = 1 ] && mv kept away
[ "$1" = 2 ] && [ -e mend ] && mv away kept
exit 7
END
  set -- --stress sh --record kept/rack.rec --breaker 500 --duration 1s
  mkdir kept
  expect_exit 3 burn "$@"
  expect_text out '0 passed, 1 failed'
  expect_count err '^error: not_saved' 3

  mv away kept
  touch mend
  expect_exit 1 burn "$@"
  expect_count err '^error: not_saved' 1
  expect_report 1 kept/rack.rec
  [ "$(ls -A kept)" = rack.rec ] || fail "a save left files behind: $(ls -A kept)"
}

# The first run's list is more than a pipe holds, so that run waits for it to be read.
record_is_free_while_the_list_waits() {
  write_rack 1,2,2,0s "$(printf 'n%070000d' 0)"
  set -- --stress false --record rack.rec --breaker 2 --duration 1s --restarts 0
  mkfifo list
  burn "$@" > list 2> first.err &
  first=$!
  exec 3< list
  head -c 4 <&3 > /dev/null
  expect_exit 1 burn "$@"
  cat <&3 > /dev/null
  expect_exit_of "$first" 1
}

run_in_turn one_record_through_many_runs second_run_is_kept_out folder_is_moved_away \
  record_is_free_while_the_list_waits
