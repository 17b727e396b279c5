#!/bin/sh
# Tests the built program, $PROGRAM, with a provider that logs to a standard error that's lost. It
# runs in an empty folder.
set -eu

. "$(dirname "$0")/helpers"
set -- --provider ./provider --state state --price 1 --cap 10

# Each command logs $LOG_LINES lines before and after its work, and fails if it can't. A build waits
# for the file `go`.
cat > provider <<'END'
#!/bin/sh
set -eu
log() { seq -f "$1 %.0f" "${LOG_LINES:-1}" >&2; }
log "$1"
case $1 in
  start) mkdir "cloud/$2" ;;
  build) echo $$ > building; until [ -e go ]; do sleep 0.1; done ;;
  check) test -e "cloud/$2" || exit 75 ;;
  release) rm -rf "cloud/$2" ;;
esac
log "$1"
if [ "$1" = build ]; then touch built; fi
END
chmod +x provider
mkdir cloud
mkfifo pipe
echo 'build a moon' > requests

# expect_exit CODE: the worker ends by itself, with its build done and its machine released.
expect_exit() {
  wait_for has_ended $worker
  status=0
  wait $worker || status=$?
  worker=
  test $status = "$1"
  expect_nothing_left
  rm built building go
}

# Ctrl-C on `buildpool 2>&1 | tee log` ends tee too.
tee log < pipe > /dev/null &
reader=$!
"$PROGRAM" "$@" < requests > pipe 2>&1 &
worker=$!
wait_for test -s building
kill $reader
wait $reader || true
kill -INT $worker
touch go
expect_exit 1

# A command's end is noticed though another process still holds its standard error.
"$PROGRAM" "$@" < requests > out 2> log &
worker=$!
wait_for test -s building
exec 4> "/proc/$(cat building)/fd/2"
touch go
expect_exit 0
exec 4>&-

# However standard error is lost, and however much is logged, the run goes as it otherwise would.
# With `unread`, this script holds the pipe open, and reads nothing.
for LOG_LINES in 1 50000; do
  export LOG_LINES
  for loss in closed full gone unread; do
    touch go
    case $loss in
      closed) "$PROGRAM" "$@" < requests > out 2>&- & ;;
      full) "$PROGRAM" "$@" < requests > out 2> /dev/full & ;;
      gone) exec 3<> pipe 4> pipe 3<&-; "$PROGRAM" "$@" < requests > out 2>&4 & ;;
      unread) exec 4<> pipe; "$PROGRAM" "$@" < requests > out 2>&4 & ;;
    esac
    worker=$!
    expect_exit 0
    exec 4>&-
    expect_report '"succeeded":1,.*"starts":1,"failed_starts":0,"lost":0,.*"cost":1.0000,'
  done
done

# Nor does the worker's own last message wait for a reader. First its output is lost, and then its
# provider is missing.
exec 4<> pipe
"$PROGRAM" "$@" < requests > /dev/full 2>&4 &
worker=$!
touch built building go
expect_exit 1
"$PROGRAM" --provider ./missing --state state --price 1 --cap 10 < requests > out 2>&4 &
worker=$!
touch built building go
expect_exit 2
exec 4>&-

# A reader that keeps up gets all of it, though that's more than the worker holds back.
export LOG_LINES=1000000
for verb in check start start build build release release; do
  seq -f "$verb %.0f" $LOG_LINES
done > expected
touch go
"$PROGRAM" "$@" --check-every 1h < requests > out 2> log
cmp log expected
"$PROGRAM" "$@" --check-every 1h < requests 2>&1 > out | gzip | gunzip > log
cmp log expected

# One that comes late misses nothing. After 2>&1, no event lands in a line that was written whole.
sed -i 's/^log() .*/log() { for n in $(seq 20000); do echo "$1 $n" >\&2; done; }/' provider
rm built
"$PROGRAM" "$@" --check-every 1h < requests 2>&1 | { wait_for test -e built; cat > log; }
test "$(grep -Ecx '(check|start|build|release) [0-9]+' log)" = 140000
test "$(grep -cx '{"event":.*}' log)" = 9
