The adventure has 2 orders and makes 0 writes.

           1  trials with 1 blackout

           0  torn records found
           0  changes redone
           0  changes that their pages already had
           0  changes undone
           0  undos resumed from a compensation record

All 1 trials kept every committed spell, and no trace of any other.
Skipping commit did no harm this time.
