
> loot
    #1  spell 1 begins: loot, from the gate
        you read the gate page
        spell 1 finds that gate.goblins is 0
        spell 1 finds that gate.gold is 5
    #2  spell 1 changes gate.gold 5 -> 0 (previous #1)
        you read the purse page
    #3  spell 1 changes purse.gold 0 -> 5 (previous #2)
    #4  spell 1 commits
        you WRITE #1 to #4 in the notebook
The gate's gold flies into your purse. Spell 1 is committed.

> east
    #5  spell 2 begins: walk, from the gate
        spell 2 finds that gate.east is 1
    #6  spell 2 changes gate.wizard 1 -> 0 (previous #5)
        you read the hall page
    #7  spell 2 changes hall.wizard 0 -> 1 (previous #6)
    #8  spell 2 changes hall.seen 0 -> 1 (previous #7)
    #9  spell 2 commits
        you WRITE #5 to #9 in the notebook
You walk east. Spell 2 is committed.
+-------------+-------------+
| gate        | hall        |
|               @ $10       #
|             |             |
+-----###-----+-----   -----+
@ you   $ gold   g goblin   # shut door   ? door open from one side only
You're at the hall. A long table is laid for a feast that everyone forgot.
Here: 10 gold, 0 goblins. Doors: east (shut), south (open), west (open).
Your purse holds 5 gold.

> flush purse
        you WRITE the purse page, as of #3

> flush gate
        you WRITE the gate page, as of #6

> memory
You remember 3 of at most 4 pages.
  gate        #6  gold=0 east=1 seen=1 (clean)
  hall        #8  gold=10 south=1 west=1 wizard=1 seen=1 (dirty since #7)
  purse       #3  gold=5 (clean)

> checkpoint
   #10  checkpoint begins (the next spell will be 3)
   #11  checkpoint: the hall page is dirty, since #7
   #12  checkpoint ends
        you WRITE #10 to #12 in the notebook
        you WRITE the bookmark, at #10

> blackout
*** You BLACK OUT, on purpose. ***
You're out cold. Type "wake", or first "look" at what's in "storage".

> wake
You wake on a cold floor, with no idea how you got there. There's a notebook.
ANALYSIS. You read from the bookmarked checkpoint, #10, to #12.
        the hall page may lack changes from #7 on
REDO. You repeat history from #7, committed or not.
        you read the hall page
    #7  redone: hall.wizard is 1
    #8  redone: hall.seen is 1
UNDO. No spell was left unfinished.
CHECKPOINT. You note where things stand, to have less to read next time.
   #13  checkpoint begins (the next spell will be 3)
   #14  checkpoint: the hall page is dirty, since #7
   #15  checkpoint ends
        you WRITE #13 to #15 in the notebook
        you WRITE the bookmark, at #13
It all comes back to you.
+-------------+-------------+
| gate        | hall        |
|               @ $10       #
|             |             |
+-----###-----+-----   -----+
@ you   $ gold   g goblin   # shut door   ? door open from one side only
You're at the hall. A long table is laid for a feast that everyone forgot.
Here: 10 gold, 0 goblins. Doors: east (shut), south (open), west (open).
Your purse holds 5 gold.
