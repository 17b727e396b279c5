#!/bin/sh
# Tests the built program, $PROGRAM, with provider commands that end badly. It runs in an empty folder.
set -eu

. "$(dirname "$0")/helpers"

# A release that's killed by a signal is tried again.
cat > dying-provider <<END
#!/bin/sh
if [ "\$1" = release ] && mkdir died 2> /dev/null; then kill -KILL \$\$; fi
exec "$demo/provider" "\$@"
END
chmod +x dying-provider
echo 'build a moon' | "$PROGRAM" --provider ./dying-provider --state state --price 1 --cap 1 > out
test "$(grep -c '"event":"release_failed"' out)" = 1
expect_nothing_left

# A build that's stopped has time to clean up. Its output and its processes go no further.
cat > untidy-provider <<END
#!/bin/sh
[ "\$1" = build ] || exec "$demo/provider" "\$@"
echo 'not an event'
trap 'sleep 1; touch cleaned; exit 1' TERM
(trap '' TERM; exec sleep 60) &
echo \$! > straggler
wait
END
chmod +x untidy-provider
echo 'build a moon' | "$PROGRAM" --provider ./untidy-provider --state state --price 1 --cap 1 > out &
worker=$!
wait_for test -s straggler
kill -TERM $worker
wait_for grep -q '"event":"draining"' out
kill -TERM $worker
wait $worker
worker=
expect_report '"canceled":1}.*"machines_held":0,'
expect_nothing_left
test -e cleaned
test "$(grep -vc '^{' out)" = 0
test ! -e "/proc/$(cat straggler)"
