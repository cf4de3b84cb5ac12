#!/bin/sh
# Tests the built program, $PROGRAM, where no service answers. It runs in an empty folder.
set -eu

"$PROGRAM" --help | grep -q usage

echo 'route health GET /health {}' > health.contract
code=0
"$PROGRAM" health.contract "$URL" > out || code=$?
test "$code" = 3
grep -q '^0 kept, 0 broken, 1 untested' out
