#!/bin/sh
# Runs long queues through the built program, $PROGRAM. It runs in an empty folder.
set -eu

printf '#!/bin/sh\ntest "$1" != check || test -e "state/$2.machine" || exit 75\n' > provider
chmod +x provider
set -- --provider ./provider --state state --price 1 --max-machines 50

requests() { seq "$1" | awk '{ print "build r" $1, "game" $1 % 40, "target" $1 % 3 }'; }

expect_report() {
  tail -n 1 out | grep -q "$1" || { echo "expected $1 in: $(tail -n 1 out)"; exit 1; }
}

requests 2000 | "$PROGRAM" "$@" --cap 1000 > out
expect_report '"succeeded":2000,.*"machines_held":0,'

{ requests 100000; echo drain; } | "$PROGRAM" "$@" --cap 1000 > out
test "$(grep -c '"event":"finished"' out)" = 100000
expect_report '"machines_held":0,'

requests 100000 | "$PROGRAM" "$@" --cap 0 > out
expect_report '"over_cap":100000,.*"cost":0.0000'
