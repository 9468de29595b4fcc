
> begin loot
    #1  spell 1 begins: loot, from the gate

> step
        you read the gate page
        spell 1 finds that gate.goblins is 0

> step
        spell 1 finds that gate.gold is 5

> step
    #2  spell 1 changes gate.gold 5 -> 0 (previous #1)

> step
        you read the purse page
    #3  spell 1 changes purse.gold 0 -> 5 (previous #2)

> cancel
Spell 1 fizzles: you let it go.
    #4  spell 1 compensates for #3: purse.gold back to 0 (next #2)
    #5  spell 1 compensates for #2: gate.gold back to 5 (next #1)
    #6  spell 1 ends, wholly undone

> flush
        you WRITE the gate page, as of #5
        you WRITE the purse page, as of #4

> blackout
*** You BLACK OUT, on purpose. ***
You're out cold. Type "wake", or first "look" at what's in "storage".

> wake
You wake on a cold floor, with no idea how you got there. There's a notebook.
ANALYSIS. The notebook is blank.
REDO. Every page is up to date.
UNDO. No spell was left unfinished.
CHECKPOINT. You note where things stand, to have less to read next time.
    #1  checkpoint begins (the next spell will be 1)
    #2  checkpoint ends
        you WRITE #1 to #2 in the notebook
        you WRITE the bookmark, at #1
It all comes back to you.
+-------------+
| gate        |
| @ $5
|             |
+-----###-----+
@ you   $ gold   g goblin   # shut door   ? door open from one side only
You're at the gate. Daylight falls through a rusted portcullis.
Here: 5 gold, 0 goblins. Doors: east (open), south (shut).
Your purse holds 0 gold.

> loot
    #3  spell 1 begins: loot, from the gate
        you read the gate page
        spell 1 finds that gate.goblins is 0
        spell 1 finds that gate.gold is 5
    #4  spell 1 changes gate.gold 5 -> 0 (previous #3)
        you read the purse page
    #5  spell 1 changes purse.gold 0 -> 5 (previous #4)
    #6  spell 1 commits
        you WRITE #3 to #6 in the notebook
The gate's gold flies into your purse. Spell 1 is committed.

> blackout
*** You BLACK OUT, on purpose. ***
You're out cold. Type "wake", or first "look" at what's in "storage".

> wake
You wake on a cold floor, with no idea how you got there. There's a notebook.
ANALYSIS. You read from the bookmarked checkpoint, #1, to #6.
        the gate page may lack changes from #4 on
        the purse page may lack changes from #5 on
REDO. You repeat history from #4, committed or not.
        you read the gate page
    #4  passed over, as its page is stamped #5: gate.gold should have become 0
        you read the purse page
    #5  redone: purse.gold is 5
UNDO. No spell was left unfinished.
CHECKPOINT. You note where things stand, to have less to read next time.
    #7  checkpoint begins (the next spell will be 2)
    #8  checkpoint: the purse page is dirty, since #5
    #9  checkpoint ends
        you WRITE #7 to #9 in the notebook
        you WRITE the bookmark, at #7
The dungeon is RUINED.
  gate.gold is 5 and should be 0

> storage
Storage has these pages, each as of the last record that it took in.
  gate        #5  gold=5 east=1 wizard=1 seen=1
  hall        #0  gold=10 south=1 west=1
  library     #0  gold=5
  tower       #0  gold=15
  cellar      #0  gold=10 south=1
  well        #0  gold=8 goblins=1 north=1
  crypt       #0  gold=16 goblins=2
  armory      #0  gold=12 goblins=1
  kennel      #0  gold=4 goblins=2 north=1
  forge       #0  gold=10
  grotto      #0  gold=5
  vault       #0  gold=50 goblins=3
  purse       #4  gold=0

> loot
It's too late for that.
