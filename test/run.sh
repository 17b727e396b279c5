#!/bin/sh
# Tests the built program, $PROGRAM, with real processes. It runs in an empty folder.
set -eu

printf '#!/bin/sh\ntest $1 != check || exit 75\n' > provider
chmod +x provider
printf 'build a moon\nbuild b moon\n' | "$PROGRAM" --provider ./provider --state state --price 2 --cap 10 > out
tail -n 1 out | grep -q '"succeeded":2,.*"periods":1,"cost":2.0000'
