
> begin loot
    #1  spell 1 begins: loot, from the gate

> step
        you read the gate page
        spell 1 finds that gate.goblins is 0

> step
        spell 1 finds that gate.gold is 5

> step
    #2  spell 1 changes gate.gold 5 -> 0 (previous #1)

> cancel
Spell 1 fizzles: you let it go.
    #3  spell 1 compensates for #2: gate.gold back to 5 (next #1)
    #4  spell 1 ends, wholly undone

> doom 7
Your head swims. You have 6 good writes left in you.

> east
    #5  spell 2 begins: walk, from the gate
        spell 2 finds that gate.east is 1
    #6  spell 2 changes gate.wizard 1 -> 0 (previous #5)
        you read the hall page
    #7  spell 2 changes hall.wizard 0 -> 1 (previous #6)
    #8  spell 2 changes hall.seen 0 -> 1 (previous #7)
    #9  spell 2 commits
        you WRITE #1 to #6 in the notebook
*** You BLACK OUT, while writing record #7, after 16 of its 32 bytes. ***
You're out cold. Type "wake", or first "look" at what's in "storage".

> wake
You wake on a cold floor, with no idea how you got there. There's a notebook.
Record #7 is half-written: its 16 bytes can't pass the checksum.
        you WRITE a line through it
ANALYSIS. There's no bookmark, so you read it all, from #1 to #6.
        spell 2 never committed, and got as far as #6
        the gate page may lack changes from #2 on
REDO. You repeat history from #2, committed or not.
        you read the gate page
    #2  redone: gate.gold is 0
    #3  redone: gate.gold is 5
    #6  redone: gate.wizard is 0
UNDO. You skip it.
CHECKPOINT. You note where things stand, to have less to read next time.
    #7  checkpoint begins (the next spell will be 3)
    #8  checkpoint: the gate page is dirty, since #2
    #9  checkpoint ends
        you WRITE #7 to #9 in the notebook
        you WRITE the bookmark, at #7
The dungeon is RUINED.
  gate.wizard is 0 and should be 1

> look
It's too late for that.

> wake
It's too late for that.

> cancel #1
Write the number without a #.

> memory
You remember 1 of at most 4 pages.
  gate        #6  gold=5 east=1 seen=1 (dirty since #2)
