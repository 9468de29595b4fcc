
> begin loot
    #1  spell 1 begins: loot, from the gate

> step
        you read the gate page
        spell 1 finds that gate.goblins is 0

> step
        spell 1 finds that gate.gold is 5

> step
    #2  spell 1 changes gate.gold 5 -> 0 (previous #1)

> step
        you read the purse page
    #3  spell 1 changes purse.gold 0 -> 5 (previous #2)

> notebook 0
The notebook has 0 whole records in storage.
These are only drafts in your head, and a blackout would lose them:
    #1  spell 1 begins: loot, from the gate
    #2  spell 1 changes gate.gold 5 -> 0 (previous #1)
    #3  spell 1 changes purse.gold 0 -> 5 (previous #2)

> flush
        you WRITE #1 to #2 in the notebook
        you WRITE the gate page, as of #2
        you WRITE #3 in the notebook
        you WRITE the purse page, as of #3

> blackout
*** You BLACK OUT, on purpose. ***
You're out cold. Type "wake", or first "look" at what's in "storage".

> doom 2 smudged
Your head swims. You have 1 good write left in you.

> wake
You wake on a cold floor, with no idea how you got there. There's a notebook.
ANALYSIS. There's no bookmark, so you read it all, from #1 to #3.
        spell 1 never committed, and got as far as #3
        the gate page may lack changes from #2 on
        the purse page may lack changes from #3 on
REDO. You repeat history from #2, committed or not.
        you read the gate page
    #2  already on its page: gate.gold became 0
        you read the purse page
    #3  already on its page: purse.gold became 5
UNDO. You take back 1 unfinished spell, newest change first.
    #4  spell 1 compensates for #3: purse.gold back to 0 (next #2)
    #5  spell 1 compensates for #2: gate.gold back to 5 (next #1)
    #6  spell 1 ends, wholly undone
CHECKPOINT. You note where things stand, to have less to read next time.
    #7  checkpoint begins (the next spell will be 2)
    #8  checkpoint: the gate page is dirty, since #5
    #9  checkpoint: the purse page is dirty, since #4
   #10  checkpoint ends
        you WRITE #4 in the notebook
*** You BLACK OUT, while writing record #5, smudging 16 of its 32 bytes. ***
You're out cold. Type "wake", or first "look" at what's in "storage".

> notebook 2
The notebook has 4 whole records in storage.
    #3  spell 1 changes purse.gold 0 -> 5 (previous #2)
    #4  spell 1 compensates for #3: purse.gold back to 0 (next #2)
It ends in a half-written scrawl:
    #5  05000000030000000100000001000000fffffffffafffffffdffffff7b6598f0

> wake
You wake on a cold floor, with no idea how you got there. There's a notebook.
Record #5 is half-written: its 32 bytes can't pass the checksum.
        you WRITE a line through it
ANALYSIS. There's no bookmark, so you read it all, from #1 to #4.
        spell 1 never committed, and got as far as #4
        the gate page may lack changes from #2 on
        the purse page may lack changes from #3 on
REDO. You repeat history from #2, committed or not.
        you read the gate page
    #2  already on its page: gate.gold became 0
        you read the purse page
    #3  already on its page: purse.gold became 5
    #4  redone: purse.gold is 0
UNDO. You take back 1 unfinished spell, newest change first.
        #3 was undone before the blackout, so spell 1 skips to #2
    #5  spell 1 compensates for #2: gate.gold back to 5 (next #1)
    #6  spell 1 ends, wholly undone
CHECKPOINT. You note where things stand, to have less to read next time.
    #7  checkpoint begins (the next spell will be 2)
    #8  checkpoint: the gate page is dirty, since #5
    #9  checkpoint: the purse page is dirty, since #4
   #10  checkpoint ends
        you WRITE #5 to #10 in the notebook
        you WRITE the bookmark, at #7
It all comes back to you.
+-------------+
| gate        |
| @ $5
|             |
+-----###-----+
@ you   $ gold   g goblin   # shut door   ? door open from one side only
You're at the gate. Daylight falls through a rusted portcullis.
Here: 5 gold, 0 goblins. Doors: east (open), south (shut).
Your purse holds 0 gold.
