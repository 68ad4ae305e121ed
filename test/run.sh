#!/bin/sh
# Tries the built program, $PROGRAM, in an empty folder.
set -eu

"$PROGRAM" --help | grep -q usage

code=0
"$PROGRAM" missing out 2> err || code=$?
test "$code" = 2
grep -q 'no such file or folder' err
