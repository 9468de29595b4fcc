The adventure has 3 orders and makes 5 writes.

          30  trials with 1 blackout

          24  torn records found
          24  changes redone
           1  changes that their pages already had
          21  changes undone
           0  undos resumed from a compensation record

All 30 trials kept every committed spell, and no trace of any other.
