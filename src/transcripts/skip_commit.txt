
> loot
    #1  spell 1 begins: loot, from the gate
        you read the gate page
        spell 1 finds that gate.goblins is 0
        spell 1 finds that gate.gold is 5
    #2  spell 1 changes gate.gold 5 -> 0 (previous #1)
        you read the purse page
    #3  spell 1 changes purse.gold 0 -> 5 (previous #2)
    #4  spell 1 commits
The gate's gold flies into your purse. Spell 1 is committed.

> checkpoint
    #5  checkpoint begins (the next spell will be 2)
    #6  checkpoint: the gate page is dirty, since #2
    #7  checkpoint: the purse page is dirty, since #3
    #8  checkpoint ends
        you WRITE #1 to #8 in the notebook
        you WRITE the bookmark, at #5

> blackout
*** You BLACK OUT, on purpose. ***
You're out cold. Type "wake", or first "look" at what's in "storage".

> wake
You wake on a cold floor, with no idea how you got there. There's a notebook.
ANALYSIS. You read from the bookmarked checkpoint, #5, to #8.
        the gate page may lack changes from #2 on
        the purse page may lack changes from #3 on
REDO. You repeat history from #2, committed or not.
        you read the gate page
    #2  redone: gate.gold is 0
        you read the purse page
    #3  redone: purse.gold is 5
UNDO. No spell was left unfinished.
CHECKPOINT. You note where things stand, to have less to read next time.
    #9  checkpoint begins (the next spell will be 2)
   #10  checkpoint: the gate page is dirty, since #2
   #11  checkpoint: the purse page is dirty, since #3
   #12  checkpoint ends
        you WRITE #9 to #12 in the notebook
        you WRITE the bookmark, at #9
It all comes back to you.
+-------------+
| gate        |
| @
|             |
+-----###-----+
@ you   $ gold   g goblin   # shut door   ? door open from one side only
You're at the gate. Daylight falls through a rusted portcullis.
Here: 0 gold, 0 goblins. Doors: east (open), south (shut).
Your purse holds 5 gold.

> east
   #13  spell 2 begins: walk, from the gate
        spell 2 finds that gate.east is 1
   #14  spell 2 changes gate.wizard 1 -> 0 (previous #13)
        you read the hall page
   #15  spell 2 changes hall.wizard 0 -> 1 (previous #14)
   #16  spell 2 changes hall.seen 0 -> 1 (previous #15)
   #17  spell 2 commits
You walk east. Spell 2 is committed.
+-------------+-------------+
| gate        | hall        |
|               @ $10       #
|             |             |
+-----###-----+-----   -----+
@ you   $ gold   g goblin   # shut door   ? door open from one side only
You're at the hall. A long table is laid for a feast that everyone forgot.
Here: 10 gold, 0 goblins. Doors: east (shut), south (open), west (open).
Your purse holds 5 gold.

> notebook 1
The notebook has 12 whole records in storage.
   #12  checkpoint ends
These are only drafts in your head, and a blackout would lose them:
   #13  spell 2 begins: walk, from the gate
   #14  spell 2 changes gate.wizard 1 -> 0 (previous #13)
   #15  spell 2 changes hall.wizard 0 -> 1 (previous #14)
   #16  spell 2 changes hall.seen 0 -> 1 (previous #15)
   #17  spell 2 commits

> blackout
*** You BLACK OUT, on purpose. ***
You're out cold. Type "wake", or first "look" at what's in "storage".

> wake
You wake on a cold floor, with no idea how you got there. There's a notebook.
ANALYSIS. You read from the bookmarked checkpoint, #9, to #12.
        the gate page may lack changes from #2 on
        the purse page may lack changes from #3 on
REDO. You repeat history from #2, committed or not.
        you read the gate page
    #2  redone: gate.gold is 0
        you read the purse page
    #3  redone: purse.gold is 5
UNDO. No spell was left unfinished.
CHECKPOINT. You note where things stand, to have less to read next time.
   #13  checkpoint begins (the next spell will be 2)
   #14  checkpoint: the gate page is dirty, since #2
   #15  checkpoint: the purse page is dirty, since #3
   #16  checkpoint ends
        you WRITE #13 to #16 in the notebook
        you WRITE the bookmark, at #13
The dungeon is RUINED.
  gate.wizard is 1 and should be 0
  hall.wizard is 0 and should be 1
  hall.seen is 0 and should be 1

> notebook 3
The notebook has 16 whole records in storage.
   #14  checkpoint: the gate page is dirty, since #2
   #15  checkpoint: the purse page is dirty, since #3
   #16  checkpoint ends

> quit
You close the notebook.
