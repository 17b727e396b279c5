#!/bin/sh
# Runs long queues through the built program, $PROGRAM. It runs in an empty folder.
set -eu

. "$(dirname "$0")/helpers"
printf '#!/bin/sh\ntest "$1" != check || test -e "state/$2.machine" || exit 75\n' > provider
chmod +x provider
set -- --provider ./provider --state state --price 1 --max-machines 50

requests() { seq "$1" | awk '{ print "build r" $1, "game" $1 % 40, "target" $1 % 3 }'; }

requests 2000 | "$PROGRAM" "$@" --cap 1000 > out
expect_report '"succeeded":2000,.*"machines_held":0,'

{ requests 100000; echo drain; } | "$PROGRAM" "$@" --cap 1000 > out
test "$(grep -c '"event":"finished"' out)" = 100000
expect_report '"machines_held":0,'

requests 100000 | "$PROGRAM" "$@" --cap 0 > out
expect_report '"over_cap":100000,.*"cost":0.0000'

# Every other request is urgent, and the last ordinary ones are rushed.
mixed() { requests "$1" | sed '1~2s/^build/urgent/'; seq "$1" -2 2 | head -n "$2" | sed 's/^/rush r/'; }

mixed 2000 100 | "$PROGRAM" "$@" --cap 1000 --reserve 990 > out
expect_report '"succeeded":2000,.*"urgent_waits":.*"machines_held":0,'

{ mixed 100000 2000; echo drain; } | "$PROGRAM" "$@" --cap 1000 > out
test "$(grep -c '"event":"finished"' out)" = 100000
test "$(grep -c '"urgent":true' out)" = 50000
test "$(grep -c '"event":"rushed"' out)" = 2000

# The cap is raised and lowered all through a long queue, and ends at one period.
{ mixed 2000 100 | awk '{ print } NR % 10 == 0 { print "cap", 1000 - NR % 30, NR % 7 }'; echo 'cap 1'; } |
  "$PROGRAM" "$@" --cap 1 > out
test "$(grep -c '"event":"finished"' out)" = 2000
test "$(grep -c '"event":"cap_changed"' out)" = 211

requests 100000 | awk '{ print "cap 0"; print }' | "$PROGRAM" "$@" --cap 1000 > out
test "$(grep -c '"event":"cap_changed"' out)" = 100000
expect_report '"over_cap":100000,.*"cost":0.0000,"cap":0.0000'
