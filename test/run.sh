#!/bin/sh
# Tries the built program, $PROGRAM.
set -e

"$PROGRAM" --help | grep -q usage
test "$(echo C1 12700 21600 | "$PROGRAM" R-410A)" = "C1 may hold 18144 g"
