#!/bin/sh
# Tests the built program, $PROGRAM, with real processes and signals. It runs in an empty folder.
set -eu

. "$(dirname "$0")/helpers"
set -- --provider "$demo/provider" --state state --price 0.5 --cap 10 \
  --startup 2s --warm-build 1s --cold-build 3s --patience 2s

# The demo, which has a failed start and a lost machine.
"$PROGRAM" "$@" < "$demo/milestone.txt" > out
expect_report '"succeeded":10,.*"failed_starts":1,"lost":1,'
expect_nothing_left

# SIGTERM during a start.
echo 'build a moon' | "$PROGRAM" "$@" > out &
worker=$!
wait_for has_machines
kill -TERM $worker
wait $worker
worker=
expect_report '"machines_held":0,.*"periods":1,"cost":0.5000'
expect_nothing_left

# The next run cleans up after SIGKILL.
echo 'build a moon' | "$PROGRAM" "$@" > out &
worker=$!
wait_for has_machines
kill -KILL $worker
wait $worker || true
worker=
"$PROGRAM" "$@" < /dev/null > out
expect_report '"left_over":1,"released":1},"periods":1,'
expect_nothing_left

# Nothing that's in a record's place keeps a machine from its release.
mkdir cloud/pipe cloud/link cloud/huge cloud/old state/empty.machine
mkfifo state/pipe.machine
ln -s nowhere state/link.machine
truncate -s 100G state/huge.machine
echo 2026-01-01T00:00:00Z > state/old.machine
odd_name=state/$(printf '\377').machine
touch "$odd_name"
"$PROGRAM" "$@" < /dev/null > out
expect_report '"left_over":5,"released":5},'
test "$(grep -c 'is damaged' out)" = 4
rm "$odd_name"
expect_nothing_left

# A machine is released while nobody is reading the output, and none of that is lost.
has_no_machines() { ! has_machines; }
{ yes report | head -n 20000; echo 'build a moon'; } | "$PROGRAM" "$@" | {
  wait_for has_machines
  wait_for has_no_machines
  cat > out
}
test "$(grep -c '"event":"report"' out)" = 20001
expect_report '"succeeded":1,'

# Once it has drained, a signal ends its wait for a reader that has stalled.
mkfifo pipe
exec 3<> pipe
{ yes report | head -n 20000; echo 'build a moon'; } | "$PROGRAM" "$@" > pipe &
worker=$!
wait_for has_machines
wait_for has_no_machines
terminate() { kill -TERM $worker 2> /dev/null; has_ended $worker; }
wait_for terminate
status=0
wait $worker || status=$?
worker=
test $status = 143
