
> loot
    #1  spell 1 begins: loot, from the gate
        you read the gate page
        spell 1 finds that gate.goblins is 0
        spell 1 finds that gate.gold is 5
    #2  spell 1 changes gate.gold 5 -> 0 (previous #1)
        you read the purse page
    #3  spell 1 changes purse.gold 0 -> 5 (previous #2)
    #4  spell 1 commits
        you WRITE #1 to #4 in the notebook
The gate's gold flies into your purse. Spell 1 is committed.

> flush purse
        you WRITE the purse page, as of #3

> flush purse
Done.

> flush vault
Done.

> memory
You remember 2 of at most 2 pages.
  gate        #2  gold=0 east=1 wizard=1 seen=1 (dirty since #2)
  purse       #3  gold=5 (clean)

> quiet
Spells' records and writes will be hidden.

> flush gate
Done.

> memory
You remember 2 of at most 2 pages.
  gate        #2  gold=0 east=1 wizard=1 seen=1 (clean)
  purse       #3  gold=5 (clean)
