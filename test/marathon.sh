#!/bin/sh
# Recovering from a million records has to take seconds at most, and reach the right dungeon.
set -e

for pages in 13 4 1; do
  "$PROGRAM" marathon --memory $pages > out
  grep -q '^The wizard wrote 1,000,0[0-9][0-9] records' out
  ms=$(sed -n 's/^He recovered in \([0-9]*\) ms, and the dungeon is just what.*/\1/p' out)
  [ "$ms" -lt 10000 ] || { cat out; exit 1; }
done
