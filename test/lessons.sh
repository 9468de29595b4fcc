#!/bin/sh
# README.md's lessons have to run as they're shown, and the commands that `check --skip` prints for
# the longest adventures have to ruin the game at their last wake.
set -e
top=$(dirname "$0")/..

expect_failure() {
  code=0
  "$PROGRAM" "$@" || code=$?
  [ "$code" = 1 ]
}

sed -n "/^    \.\/wizard play --calm <<'END'\$/,/^    END\$/p" "$top/README.md" | sed '1d;$d' > typed
"$PROGRAM" play --calm < typed > out
sed -n '/^    Record #/,/^$/s/^    //p' "$top/README.md" > shown
[ -s shown ]
tail -n +"$(grep -n '^> wake$' out | tail -1 | cut -d : -f 1)" out | grep -Fx -f shown | diff shown -

for rule in write-ahead commit redo undo; do
  sed -n "/^    \$ echo .* | \.\/wizard play --calm --skip $rule\$/,/^\$/s/^    //p" "$top/README.md" > lesson
  head -1 lesson | cut -d "'" -f 2 | expect_failure play --calm --skip $rule > out
  tail -n +3 lesson > shown
  sed -n '/RUINED/,$p' out | diff shown -

  for adventure in long long_unsaved solution; do
    expect_failure check --skip $rule --depth 20 --every-byte "$top/adventures/$adventure.txt" > report
    wrong=$(sed -n 's/.*recovery, \(.*\) was \(.*\) and not \(.*\)\./\1 is \2 and should be \3/p' report)
    sed '1,/^To watch it/d' report | expect_failure play --calm --skip $rule > out
    [ "$(grep -A 1 RUINED out | tail -1)" = "  $wrong" ]
    if grep 'too late' out; then exit 1; fi
  done
done
