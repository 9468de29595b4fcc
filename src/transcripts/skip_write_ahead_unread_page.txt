> wake
You wake on a cold floor, with no idea how you got there. There's a notebook.
ANALYSIS. You read from the bookmarked checkpoint, #14, to #16.
        the purse page may lack changes from #3 on
REDO. You repeat history from #3, committed or not.
        you read the purse page
    #3  redone: purse.gold is 5
    #6  passed over, as its page is stamped #6: gate.wizard should have become 0
    #7  passed over, as its page is stamped #11: hall.wizard should have become 1
    #8  passed over, as its page is stamped #11: hall.seen should have become 1
   #11  passed over, as its page is stamped #11: hall.gold should have become 0
   #12  redone: purse.gold is 15
UNDO. No spell was left unfinished.
CHECKPOINT. You note where things stand, to have less to read next time.
   #17  checkpoint begins (the next spell will be 4)
   #18  checkpoint: the purse page is dirty, since #3
   #19  checkpoint ends
        you WRITE #17 to #19 in the notebook
        you WRITE the bookmark, at #17
It all comes back to you.
+-------------+-------------+
| gate        | hall        |
|               @           #
|             |             |
+-----###-----+-----   -----+
@ you   $ gold   g goblin   # shut door   ? door open from one side only
You're at the hall. A long table is laid for a feast that everyone forgot.
Here: 0 gold, 0 goblins. Doors: east (shut), south (open), west (open).
Your purse holds 15 gold.

> memory
You remember 1 of at most 4 pages.
  purse      #12  gold=15 (dirty since #3)
