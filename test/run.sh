#!/bin/sh
# Runs the built program, $PROGRAM, in an empty folder.
set -e

"$PROGRAM" > out
grep -qF '| @ $5' out
