
> loot
    #1  spell 1 begins: loot, from the gate
        you read the gate page
        spell 1 finds that gate.goblins is 0
        spell 1 finds that gate.gold is 5
    #2  spell 1 changes gate.gold 5 -> 0 (previous #1)
        you read the purse page
    #3  spell 1 changes purse.gold 0 -> 5 (previous #2)
    #4  spell 1 commits
        you WRITE #1 to #4 in the notebook
The gate's gold flies into your purse. Spell 1 is committed.

> flush attic
Which page? Say a room or the purse, as in "flush gate".

> flush all
Which page? Say a room or the purse, as in "flush gate".

> flush gate purse
Which page? Say a room or the purse, as in "flush gate".

> flush #3
Write the number without a #.

> flush  gate
        you WRITE the gate page, as of #2

> flush
        you WRITE the purse page, as of #3
