
> loot
    #1  spell 1 begins: loot, from the gate
        you read the gate page
        spell 1 finds that gate.goblins is 0
        spell 1 finds that gate.gold is 5
    #2  spell 1 changes gate.gold 5 -> 0 (previous #1)
        you read the purse page
    #3  spell 1 changes purse.gold 0 -> 5 (previous #2)
    #4  spell 1 commits
        you WRITE #1 to #4 in the notebook
The gate's gold flies into your purse. Spell 1 is committed.

> east
    #5  spell 2 begins: walk, from the gate
        spell 2 finds that gate.east is 1
    #6  spell 2 changes gate.wizard 1 -> 0 (previous #5)
        you read the hall page
    #7  spell 2 changes hall.wizard 0 -> 1 (previous #6)
    #8  spell 2 changes hall.seen 0 -> 1 (previous #7)
    #9  spell 2 commits
        you WRITE #5 to #9 in the notebook
You walk east. Spell 2 is committed.
+-------------+-------------+
| gate        | hall        |
|               @ $10       #
|             |             |
+-----###-----+-----   -----+
@ you   $ gold   g goblin   # shut door   ? door open from one side only
You're at the hall. A long table is laid for a feast that everyone forgot.
Here: 10 gold, 0 goblins. Doors: east (shut), south (open), west (open).
Your purse holds 5 gold.

> flush purse
        you WRITE the purse page, as of #3

> south
   #10  spell 3 begins: walk, from the hall
        spell 3 finds that hall.south is 1
   #11  spell 3 changes hall.wizard 1 -> 0 (previous #10)
        you forget the purse page, to make room
        you read the well page
   #12  spell 3 changes well.wizard 0 -> 1 (previous #11)
   #13  spell 3 changes well.seen 0 -> 1 (previous #12)
   #14  spell 3 commits
        you WRITE #10 to #14 in the notebook
You walk south. Spell 3 is committed.
+-------------+-------------+
| gate        | hall        |
|                 $10       #
|             |             |
+-----###-----+-----   -----+
              | well        |
              | @ $8        #
              | g           |
              +-----###-----+
@ you   $ gold   g goblin   # shut door   ? door open from one side only
You're at the well. Whatever you shout down it comes back in the same order.
Here: 8 gold, 1 goblin. Doors: north (open), east (shut), south (shut).
Your purse holds 5 gold.

> memory
You remember 3 of at most 3 pages.
  gate        #6  gold=0 east=1 seen=1 (dirty since #2)
  hall       #11  gold=10 south=1 west=1 seen=1 (dirty since #7)
  well       #13  gold=8 goblins=1 north=1 wizard=1 seen=1 (dirty since #12)
