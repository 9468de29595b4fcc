#!/bin/sh
# Deep checks have to run to their end, and give exact counts. This takes about eight minutes on
# four cores. Run it in an empty folder, with the built program's path in PROGRAM.
set -e

echo loot > a.txt
"$PROGRAM" check a.txt --every-byte --depth 8 > out
grep -q '^All 11,953,783,260,664,443,344 trials kept' out

"$PROGRAM" check --every-byte --depth 7 > out
grep -q '^All 13,780,117,964,048,980,883 trials kept' out
