The adventure has 400 orders and makes 855 writes.

       5,758  trials with 1 blackout
     327,533  trials with 2 blackouts

     556,116  torn records found
  11,675,687  changes redone
  16,492,233  changes that their pages already had
     394,805  changes undone
      40,481  undos resumed from a compensation record

All 333,291 trials kept every committed spell, and no trace of any other.
So did 337,185 more, in which he played on after recovering and blacked out again.
The adventure has 400 orders and makes 812 writes.

       5,637  trials with 1 blackout
     345,007  trials with 2 blackouts

     587,568  torn records found
  56,281,119  changes redone
  36,372,715  changes that their pages already had
     374,041  changes undone
      38,744  undos resumed from a compensation record

All 350,644 trials kept every committed spell, and no trace of any other.
So did 330,462 more, in which he played on after recovering and blacked out again.
The adventure has 42 orders and makes 85 writes.

         530  trials with 1 blackout
      32,101  trials with 2 blackouts
   1,480,995  trials with 3 blackouts

   2,517,402  torn records found
  26,228,388  changes redone
  11,495,257  changes that their pages already had
   1,474,987  changes undone
     772,958  undos resumed from a compensation record

All 1,513,626 trials kept every committed spell, and no trace of any other.
So did 2,000,513 more, in which he played on after recovering and blacked out again.
The wizard wrote 50,000,003 records with no checkpoint, and blacked out.

           1  torn records found
  17,534,925  changes redone
           0  changes that their pages already had
           0  changes undone
           0  undos resumed from a compensation record

He recovered in N ms, and the dungeon is just what his committed spells made it.
The wizard wrote 50,000,000 records with no checkpoint, and blacked out.

           1  torn records found
  17,533,797  changes redone
           0  changes that their pages already had
           0  changes undone
           0  undos resumed from a compensation record

He recovered in N ms, and the dungeon is just what his committed spells made it.
