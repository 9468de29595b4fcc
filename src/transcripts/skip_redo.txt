
> loot
    #1  spell 1 begins: loot, from the gate
        you read the gate page
        spell 1 finds that gate.goblins is 0
        spell 1 finds that gate.gold is 5
    #2  spell 1 changes gate.gold 5 -> 0 (previous #1)
        you read the purse page
    #3  spell 1 changes purse.gold 0 -> 5 (previous #2)
    #4  spell 1 commits
        you WRITE #1 to #4 in the notebook
The gate's gold flies into your purse. Spell 1 is committed.

> begin drop 2
    #5  spell 2 begins: drop, from the gate

> step
        spell 2 finds that purse.gold is 5

> step
    #6  spell 2 changes purse.gold 5 -> 3 (previous #5)

> flush
        you WRITE the gate page, as of #2
        you WRITE #5 to #6 in the notebook
        you WRITE the purse page, as of #6

> blackout
*** You BLACK OUT, on purpose. ***
You're out cold. Type "wake", or first "look" at what's in "storage".

> wake
You wake on a cold floor, with no idea how you got there. There's a notebook.
ANALYSIS. There's no bookmark, so you read it all, from #1 to #6.
        spell 2 never committed, and got as far as #6
        the gate page may lack changes from #2 on
        the purse page may lack changes from #3 on
REDO. You skip it.
UNDO. You take back 1 unfinished spell, newest change first.
        you read the purse page
    #7  spell 2 compensates for #6: purse.gold back to 5 (next #5)
    #8  spell 2 ends, wholly undone
CHECKPOINT. You note where things stand, to have less to read next time.
    #9  checkpoint begins (the next spell will be 3)
   #10  checkpoint: the purse page is dirty, since #7
   #11  checkpoint ends
        you WRITE #7 to #11 in the notebook
        you WRITE the bookmark, at #9
It all comes back to you.
+-------------+
| gate        |
| @
|             |
+-----###-----+
@ you   $ gold   g goblin   # shut door   ? door open from one side only
You're at the gate. Daylight falls through a rusted portcullis.
Here: 0 gold, 0 goblins. Doors: east (open), south (shut).
Your purse holds 5 gold.

> drop 1
   #12  spell 3 begins: drop, from the gate
        spell 3 finds that purse.gold is 5
   #13  spell 3 changes purse.gold 5 -> 4 (previous #12)
        you read the gate page
   #14  spell 3 changes gate.gold 0 -> 1 (previous #13)
   #15  spell 3 commits
        you WRITE #12 to #15 in the notebook
At the gate, 1 gold clatters to the floor. Spell 3 is committed.
