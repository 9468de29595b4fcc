The adventure has 2 orders and makes 5 writes.

          30  trials with 1 blackout
         553  trials with 2 blackouts
       9,659  trials with 3 blackouts
     164,967  trials with 4 blackouts

     270,078  torn records found
           0  changes redone
           0  changes that their pages already had
           0  changes undone
           0  undos resumed from a compensation record

All 175,209 trials kept every committed spell, and no trace of any other.
So did 686,214 more, in which he played on after recovering and blacked out again.
