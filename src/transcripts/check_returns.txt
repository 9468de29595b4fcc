The adventure has 1 order and makes 2 writes.

          15  trials with 1 blackout
         301  trials with 2 blackouts

         492  torn records found
           0  changes redone
           0  changes that their pages already had
           0  changes undone
           0  undos resumed from a compensation record

All 316 trials kept every committed spell, and no trace of any other.
So did 1,005 more, in which he played on after recovering and blacked out again.
