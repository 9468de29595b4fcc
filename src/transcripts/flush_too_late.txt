
> loot
    #1  spell 1 begins: loot, from the gate
        you read the gate page
        spell 1 finds that gate.goblins is 0
        spell 1 finds that gate.gold is 5
    #2  spell 1 changes gate.gold 5 -> 0 (previous #1)
        you read the purse page
    #3  spell 1 changes purse.gold 0 -> 5 (previous #2)
    #4  spell 1 commits
        you WRITE #1 to #4 in the notebook
The gate's gold flies into your purse. Spell 1 is committed.

> flush purse
        you WRITE the purse page, as of #3

> blackout
*** You BLACK OUT, on purpose. ***
You're out cold. Type "wake", or first "look" at what's in "storage".

> wake
You wake on a cold floor, with no idea how you got there. There's a notebook.
ANALYSIS. There's no bookmark, so you read it all, from #1 to #4.
        the gate page may lack changes from #2 on
        the purse page may lack changes from #3 on
REDO. You skip it.
UNDO. No spell was left unfinished.
CHECKPOINT. You note where things stand, to have less to read next time.
    #5  checkpoint begins (the next spell will be 2)
    #6  checkpoint ends
        you WRITE #5 to #6 in the notebook
        you WRITE the bookmark, at #5
The dungeon is RUINED.
  gate.gold is 5 and should be 0

> flush gate
It's too late for that.
