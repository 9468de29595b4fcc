The adventure has 1 order and makes 2 writes.

          15  trials with 1 blackout

          12  torn records found
           0  changes redone
           0  changes that their pages already had
           0  changes undone
           0  undos resumed from a compensation record

All 15 trials kept every committed spell, and no trace of any other.
Skipping undo did no harm this time.
