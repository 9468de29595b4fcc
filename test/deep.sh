#!/bin/sh
# The deepest check with --every-byte has to give exact counts, though they pass 2^64.
set -e

echo 'drop 0' > a.txt
"$PROGRAM" check a.txt --every-byte --depth 9 > out
diff - out <<'END'
The adventure has 1 order and makes 2 writes.

         127  trials with 1 blackout
      20,349  trials with 2 blackouts
   2,878,403  trials with 3 blackouts
 387,477,583  trials with 4 blackouts
51,012,520,193  trials with 5 blackouts
6,645,572,187,845  trials with 6 blackouts
861,330,170,295,555  trials with 7 blackouts
111,357,289,293,618,543  trials with 8 blackouts
14,379,066,638,099,038,497  trials with 9 blackouts

28,088,132,953,817,363,764  torn records found
           0  changes redone
           0  changes that their pages already had
           0  changes undone
           0  undos resumed from a compensation record

All 14,491,291,954,538,037,095 trials kept every committed spell, and no trace of any other.
So did 64,080,655,686,668,199,458 more, in which he played on after recovering and blacked out again.
END
