# Shared by the scripts.
demo=$(dirname "$0")/../demo
export DEMO_CLOUD=cloud

# wait_for TEST...: waits up to 30 seconds for the test to pass.
wait_for() {
  for _ in $(seq 300); do
    if "$@"; then return; fi
    sleep 0.1
  done
  echo "still not true: $*"
  exit 1
}

expect_report() {
  tail -n 1 out | grep -q "$1" || { echo "expected $1 in: $(tail -n 1 out)"; exit 1; }
}

has_ended() { ! kill -0 "$1" 2> /dev/null || grep -qs ') Z ' "/proc/$1/stat"; }

has_machines() { test -n "$(ls cloud)"; }

expect_nothing_left() {
  if has_machines || [ "$(ls state)" != lock ]; then echo "left behind: $(ls cloud state)"; exit 1; fi
}

worker=
trap '[ -z "$worker" ] || kill -KILL $worker' EXIT
