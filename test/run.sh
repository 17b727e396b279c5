#!/bin/sh
# Tests the built program, $PROGRAM, with real processes and signals. It runs in an empty folder.
set -eu

demo=$(dirname "$0")/../demo
export DEMO_CLOUD=cloud
set -- --provider "$demo/provider" --state state --price 0.5 --cap 10 \
  --startup 2s --warm-build 1s --cold-build 3s --patience 2s

# wait_for TEST...: waits up to 30 seconds for the test to pass.
wait_for() {
  for _ in $(seq 300); do
    if "$@"; then return; fi
    sleep 0.1
  done
  echo "still not true: $*"
  exit 1
}

expect_report() {
  tail -n 1 out | grep -q "$1" || { echo "expected $1 in: $(tail -n 1 out)"; exit 1; }
}

has_machines() { test -n "$(ls cloud)"; }

expect_nothing_left() {
  if has_machines || [ "$(ls state)" != lock ]; then echo "left behind: $(ls cloud state)"; exit 1; fi
}

worker=
trap '[ -z "$worker" ] || kill -KILL $worker' EXIT

# The demo, which has a failed start and a lost machine.
"$PROGRAM" "$@" < "$demo/milestone.txt" > out
expect_report '"succeeded":10,.*"failed_starts":1,"lost":1,'
expect_nothing_left

# SIGTERM during a start.
echo 'build a moon' | "$PROGRAM" "$@" > out &
worker=$!
wait_for has_machines
kill -TERM $worker
wait $worker
worker=
expect_report '"machines_held":0,.*"periods":1,"cost":0.5000'
expect_nothing_left

# The next run cleans up after SIGKILL.
echo 'build a moon' | "$PROGRAM" "$@" > out &
worker=$!
wait_for has_machines
kill -KILL $worker
wait $worker || true
worker=
"$PROGRAM" "$@" < /dev/null > out
expect_report '"left_over":1,"released":1},"periods":1,'
expect_nothing_left

# A release that's killed by a signal is tried again.
cat > dying-provider <<END
#!/bin/sh
if [ "\$1" = release ] && mkdir died 2> /dev/null; then kill -KILL \$\$; fi
exec "$demo/provider" "\$@"
END
chmod +x dying-provider
echo 'build a moon' | "$PROGRAM" --provider ./dying-provider --state state --price 1 --cap 1 > out
test "$(grep -c '"event":"release_failed"' out)" = 1
expect_nothing_left

# A machine is released while nobody is reading the output, and none of that is lost.
has_no_machines() { ! has_machines; }
{ yes report | head -n 20000; echo 'build a moon'; } | "$PROGRAM" "$@" | {
  wait_for has_machines
  wait_for has_no_machines
  cat > out
}
test "$(grep -c '"event":"report"' out)" = 20001
expect_report '"succeeded":1,'

# Once it has drained, a signal ends its wait for a reader that has stalled.
mkfifo pipe
exec 3<> pipe
{ yes report | head -n 20000; echo 'build a moon'; } | "$PROGRAM" "$@" > pipe &
worker=$!
wait_for has_machines
wait_for has_no_machines
is_ended_by_signal() { ! kill -TERM $worker 2> /dev/null || grep -qs ') Z ' /proc/$worker/stat; }
wait_for is_ended_by_signal
status=0
wait $worker || status=$?
worker=
test $status = 143
