#!/bin/sh
# Tests the built program, $PROGRAM, with provider commands that end badly. It runs in an empty folder.
set -eu

. "$(dirname "$0")/helpers"

# A release that's killed by a signal is tried again.
cat > dying-provider <<END
#!/bin/sh
if [ "\$1" = release ] && mkdir died 2> /dev/null; then kill -KILL \$\$; fi
exec "$demo/provider" "\$@"
END
chmod +x dying-provider
echo 'build a moon' | "$PROGRAM" --provider ./dying-provider --state state --price 1 --cap 1 > out
test "$(grep -c '"event":"release_failed"' out)" = 1
expect_nothing_left

# A build that's killed by a signal has lost its machine.
cat > quick-provider <<END
#!/bin/sh
if [ "\$1" = build ] && mkdir killed 2> /dev/null; then kill -KILL \$\$; fi
case \$1 in check) test -e "state/\$2.machine" || exit 75 ;; esac
END
chmod +x quick-provider
echo 'build a moon' | "$PROGRAM" --provider ./quick-provider --state state --price 1 --cap 9 > out
expect_report '"succeeded":1,.*"starts":2,"failed_starts":0,"lost":1,'

# After three such builds its request is given up, and the next one gets a fourth machine.
cat > killing-provider <<'END'
#!/bin/sh
if [ "$1" = build ]; then echo "$3" >> ran; [ "$3" = b ] || kill -KILL $$; fi
exec ./quick-provider "$@"
END
chmod +x killing-provider
printf 'build a moon\nbuild b moon\n' |
  "$PROGRAM" --provider ./killing-provider --state state --price 1 --cap 9 --max-machines 1 > out
expect_report '"succeeded":1,"failed":0,"lost":1,.*"starts":4,'
test "$(paste -sd ' ' ran)" = 'a a a b'

# An upgrade moves the provider away, or writes over it. A build and a start are tried meanwhile.
for upgrade in move write; do
  rm -f out requests
  mkfifo requests
  "$PROGRAM" --provider ./quick-provider --state state --price 1 --cap 2 --patience 0s \
    < requests > out &
  worker=$!
  exec 3> requests
  echo 'build a moon' >&3
  wait_for grep -q '"event":"finished"' out
  if [ $upgrade = move ]; then mv quick-provider away; else exec 4>> quick-provider; fi
  printf 'build b moon\nbuild c kart\nbuild d farm\n' >&3
  wait_for grep -q '"event":"start_failed"' out
  if [ $upgrade = move ]; then mv away quick-provider; else exec 4>&-; fi
  exec 3>&-
  wait $worker
  worker=
  expect_report '"succeeded":4,.*"lost":0,"left_over":0,"released":2},"periods":2,'
done

# A build that's stopped has time to clean up. Its output and its processes go no further.
cat > untidy-provider <<END
#!/bin/sh
[ "\$1" = build ] || exec "$demo/provider" "\$@"
echo 'not an event'
trap 'sleep 1; touch cleaned; exit 1' TERM
(trap '' TERM; exec sleep 60) &
echo \$! > straggler
wait
END
chmod +x untidy-provider
echo 'build a moon' | "$PROGRAM" --provider ./untidy-provider --state state --price 1 --cap 1 > out &
worker=$!
wait_for test -s straggler
kill -TERM $worker
wait_for grep -q '"event":"draining"' out
kill -TERM $worker
wait $worker
worker=
expect_report '"canceled":1}.*"machines_held":0,'
expect_nothing_left
test -e cleaned
test "$(grep -vc '^{' out)" = 0
test ! -e "/proc/$(cat straggler)"

# A start that times out, and then says that it made no machine, isn't billed.
cat > waiting-provider <<'END'
#!/bin/sh
case $1-$2 in
  start-*-1) trap 'exit 75' TERM; sleep 60 & wait ;;
  check-*) test -e "state/$2.machine" || exit 75 ;;
esac
END
chmod +x waiting-provider
echo 'build a moon' |
  "$PROGRAM" --provider ./waiting-provider --state state --price 1 --cap 1 --start-timeout 2s > out
expect_report '"succeeded":1,.*"starts":2,"failed_starts":1,.*"released":1},"periods":1,'
