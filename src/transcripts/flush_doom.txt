
> loot
    #1  spell 1 begins: loot, from the gate
        you read the gate page
        spell 1 finds that gate.goblins is 0
        spell 1 finds that gate.gold is 5
    #2  spell 1 changes gate.gold 5 -> 0 (previous #1)
        you read the purse page
    #3  spell 1 changes purse.gold 0 -> 5 (previous #2)
    #4  spell 1 commits
        you WRITE #1 to #4 in the notebook
The gate's gold flies into your purse. Spell 1 is committed.

> doom 2
Your head swims. You have 1 good write left in you.

> flush purse
        you WRITE the purse page, as of #3

> flush gate
*** You BLACK OUT, just before writing the gate page. ***
You're out cold. Type "wake", or first "look" at what's in "storage".

> flush gate
You're out cold. Type "wake", or first "look" at what's in "storage".

> storage
Storage has these pages, each as of the last record that it took in.
  gate        #0  gold=5 east=1 wizard=1 seen=1
  hall        #0  gold=10 south=1 west=1
  library     #0  gold=5
  tower       #0  gold=15
  cellar      #0  gold=10 south=1
  well        #0  gold=8 goblins=1 north=1
  crypt       #0  gold=16 goblins=2
  armory      #0  gold=12 goblins=1
  kennel      #0  gold=4 goblins=2 north=1
  forge       #0  gold=10
  grotto      #0  gold=5
  vault       #0  gold=50 goblins=3
  purse       #3  gold=5

> wake
You wake on a cold floor, with no idea how you got there. There's a notebook.
ANALYSIS. There's no bookmark, so you read it all, from #1 to #4.
        the gate page may lack changes from #2 on
        the purse page may lack changes from #3 on
REDO. You repeat history from #2, committed or not.
        you read the gate page
    #2  redone: gate.gold is 0
        you read the purse page
    #3  already on its page: purse.gold became 5
UNDO. No spell was left unfinished.
CHECKPOINT. You note where things stand, to have less to read next time.
    #5  checkpoint begins (the next spell will be 2)
    #6  checkpoint: the gate page is dirty, since #2
    #7  checkpoint ends
        you WRITE #5 to #7 in the notebook
        you WRITE the bookmark, at #5
It all comes back to you.
+-------------+
| gate        |
| @
|             |
+-----###-----+
@ you   $ gold   g goblin   # shut door   ? door open from one side only
You're at the gate. Daylight falls through a rusted portcullis.
Here: 0 gold, 0 goblins. Doors: east (open), south (shut).
Your purse holds 5 gold.
