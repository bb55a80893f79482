#!/bin/sh
# Tests that the built program, $PROGRAM, explains itself. It runs in an empty folder.
set -e

"$PROGRAM" --help | grep -q usage

code=0
"$PROGRAM" cleanup missing.json --store "$URL" 2> err || code=$?
test "$code" = 2
grep -q 'missing.json: no such file' err
