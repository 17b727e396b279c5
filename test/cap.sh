#!/bin/sh
# Tests the built program, $PROGRAM, with real starts under a lower cap. It runs in an empty folder.
set -eu

. "$(dirname "$0")/helpers"
mkdir cloud

# A lower cap stops a start that would run into another period, and its machine is released.
cat > slow-provider <<END
#!/bin/sh
if [ "\$1" = start ]; then mkdir "cloud/\$2"; exec sleep 60; fi
exec "$demo/provider" "\$@"
END
chmod +x slow-provider
{ echo 'build a moon'; wait_for has_machines; echo 'cap 1'; } |
  "$PROGRAM" --provider ./slow-provider --state state --price 1 --cap 100 --period 12s \
    --startup 1m --cold-build 5m > out
expect_report '"over_cap":1,.*"released":1},"periods":1,"cost":1.0000,"cap":1.0000,'
expect_nothing_left

# So it does if the start is expected in time, and then takes longer to stop than a release is given.
sed -i "s/exec sleep 60/trap 'sleep 1.2; exit 1' TERM; sleep 60 \& wait/" slow-provider
printf 'cap 1\nbuild a moon\n' |
  "$PROGRAM" --provider ./slow-provider --state state --price 1 --cap 100 --period 18s \
    --startup 15s --warm-build 200ms --cold-build 200ms > out
expect_report '"over_cap":1,.*"released":1},"periods":1,'
expect_nothing_left
