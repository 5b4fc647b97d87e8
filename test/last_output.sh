#!/bin/sh
# Tests that a real child has to print after its full duration.
set -eu
. "$(dirname "$0")/helpers.sh"

# Real times vary, so this takes the tenths out of those in the final list.
drop_tenths() { sed -i -E 's/(after [0-9]+)\.[0-9]s/\1s/' out; }

one_line_then_nothing() {
  add_node a <<'END'
trap 'exit 0' TERM
echo begun
while :; do sleep 0.1; done
END
  expect_exit 1 burn --duration 1s --stress sh --breaker 1000 --hang-after 2s --restarts 0
  drop_tenths
  expect_list <<END
NODE  RESULT  RESTARTS  CHILDREN
a     failed         0  hung after 2s: signal 9
0 passed, 1 failed
END
}

only_errors_then_a_restart() {
  add_node a <<'END'
trap 'exit 0' TERM
echo begun
if [ "$1" = 1 ]; then while :; do echo stalled >&2; sleep 0.1; done; fi
while :; do echo beat; sleep 0.1; done
END
  expect_exit 0 burn --duration 1s --stress sh --breaker 1000 --hang-after 2s --restarts 1
  drop_tenths
  expect_list <<END
NODE  RESULT  RESTARTS  CHILDREN
a     passed         1  hung after 2s: signal 9
                        ran the full duration: exit code 0
1 passed, 0 failed
END
}

not_asked_until_it_prints() {
  add_node a <<'END'
trap 'exit 7' TERM
echo one
sleep 2
trap 'exit 0' TERM
echo two
while :; do sleep 0.1; done
END
  expect_exit 0 burn --duration 1s --stress sh --breaker 1000 --hang-after 4s --restarts 0
  expect_list <<END
NODE  RESULT  RESTARTS  CHILDREN
a     passed         0  ran the full duration: exit code 0
1 passed, 0 failed
END
}

exits_before_it_prints() {
  add_node a <<'END'
trap '' TERM
echo begun
sleep 2
exit 0
END
  expect_exit 1 burn --duration 1s --stress sh --breaker 1000 --hang-after 4s --restarts 0
  drop_tenths
  expect_list <<END
NODE  RESULT  RESTARTS  CHILDREN
a     failed         0  ended early after 2s: exit code 0
0 passed, 1 failed
END
}

keeps_its_power_until_it_prints() {
  add_node a <<'END'
trap 'exit 7' TERM
mkdir busy || exit 9
echo one
sleep 2
trap 'rmdir busy; exit 0' TERM
echo two
while :; do sleep 0.1; done
END
  add_node b <<'END'
mkdir busy || exit 9
trap 'rmdir busy; exit 0' TERM
while :; do echo beat; sleep 0.1; done
END
  expect_exit 0 burn --duration 1s --stress sh --breaker 600 --hang-after 4s --restarts 0
  expect_list <<END
NODE  RESULT  RESTARTS  CHILDREN
a     passed         0  ran the full duration: exit code 0
b     passed         0  ran the full duration: exit code 0
2 passed, 0 failed
END
}

prints_then_exits_badly() {
  add_node a <<'END'
trap 'exit 0' TERM
echo one
sleep 2
trap 'exit 4' TERM
echo two
while :; do sleep 0.1; done
END
  expect_exit 1 burn --duration 1s --stress sh --breaker 1000 --hang-after 4s --restarts 0
  expect_list <<END
NODE  RESULT  RESTARTS  CHILDREN
a     failed         0  ran the full duration: exit code 4
0 passed, 1 failed
END
}

prints_without_a_break() {
  add_node a <<'END'
trap 'exit 0' TERM
yes &
wait
END
  expect_exit 0 burn --duration 1s --stress sh --breaker 1000 --restarts 0
  expect_list <<END
NODE  RESULT  RESTARTS  CHILDREN
a     passed         0  ran the full duration: exit code 0
1 passed, 0 failed
END
}

closes_its_output() {
  add_node a <<'END'
trap 'exit 0' TERM
echo begun
exec >&-
while :; do sleep 0.1; done
END
  expect_exit 1 burn --duration 1s --stress sh --breaker 1000 --hang-after 2s --restarts 0
  drop_tenths
  expect_list <<END
NODE  RESULT  RESTARTS  CHILDREN
a     failed         0  hung after 2s: signal 9
0 passed, 1 failed
END
}

prints_without_a_break_instead_of_exiting() {
  add_node a <<'END'
trap '' TERM
yes
END
  expect_exit 1 burn --duration 1s --stress sh --breaker 1000 --hang-after 1s --restarts 0
  drop_tenths
  expect_list <<END
NODE  RESULT  RESTARTS  CHILDREN
a     failed         0  hung after 1s: signal 9
0 passed, 1 failed
END
}

run_side_by_side one_line_then_nothing only_errors_then_a_restart not_asked_until_it_prints \
  exits_before_it_prints keeps_its_power_until_it_prints prints_then_exits_badly \
  prints_without_a_break closes_its_output prints_without_a_break_instead_of_exiting
