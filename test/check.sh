#!/bin/sh
# The checker has to pass tens of thousands of trials in seconds, whatever the size of the cache.
set -e

expect_trials() {
  least=$1
  shift
  timeout 30 "$PROGRAM" check "$@" > out
  trials=$(sed -n 's/^All \([0-9,]*\) trials kept.*/\1/p' out | tr -d ,)
  [ "$trials" -ge "$least" ] || { echo "check $*: only $trials trials"; exit 1; }
}

expect_trials 20000
expect_trials 20000 --memory 1
expect_trials 20000 --memory 2
expect_trials 20000 --memory 13
expect_trials 4000 --every-byte --depth 1

echo 'loot; begin drop 2; step; step; step; flush' > short
expect_trials 50000 --depth 3 short
