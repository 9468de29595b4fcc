
> quiet
Spells' records and writes will be hidden.

> loot
The gate's gold flies into your purse. Spell 1 is committed.

> e
You walk east. Spell 2 is committed.
+-------------+-------------+
| gate        | hall        |
|               @ $10       #
|             |             |
+-----###-----+-----   -----+
@ you   $ gold   g goblin   # shut door   ? door open from one side only
You're at the hall. A long table is laid for a feast that everyone forgot.
Here: 10 gold, 0 goblins. Doors: east (shut), south (open), west (open).
Your purse holds 5 gold.

> begin loot
Done.

> begin drop 1
Done.

> step
Done.

> step
Done.

> finish
Spell 3 has to wait for purse.gold, which spell 4 has locked.
Spell 3 fizzles: it and another spell are waiting for each other, which is a deadlock.
At the hall, 1 gold clatters to the floor. Spell 4 is committed.

> spells
No spell is under way.
