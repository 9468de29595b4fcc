#!/bin/sh
# Plays the built game through a blackout, and then another during its recovery.
set -e

"$PROGRAM" play --calm > out <<'END'
loot; east
begin loot; step; step; step; step; flush
blackout
doom 2; wake
wake
END
grep -q 'BLACK OUT, while writing record #14' out
grep -q '^Record #14 is half-written' out
grep -q '#12 was undone before the blackout' out
tail -2 out | grep -q '^Here: 10 gold'
tail -1 out | grep -q '^Your purse holds 5 gold'
