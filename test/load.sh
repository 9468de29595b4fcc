#!/bin/sh
# A learner's heaviest use of the checker and the marathon has to give the answers in load.expected.
set -e
here=$(dirname "$0")

{
  "$PROGRAM" check "$here/../adventures/long.txt"
  "$PROGRAM" check "$here/../adventures/long_unsaved.txt"
  "$PROGRAM" check --depth 3
  "$PROGRAM" marathon --records 50000000
  "$PROGRAM" marathon --records 50000000 --seed 46
} > out
sed 's/recovered in [0-9]* ms/recovered in N ms/' out | diff "$here/load.expected" -
