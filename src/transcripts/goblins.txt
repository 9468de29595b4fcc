
> quiet
Spells' records and writes will be hidden.

> e
You walk east. Spell 1 is committed.
+-------------+-------------+
| gate        | hall        |
|   $5          @ $10       #
|             |             |
+-----###-----+-----   -----+
@ you   $ gold   g goblin   # shut door   ? door open from one side only
You're at the hall. A long table is laid for a feast that everyone forgot.
Here: 10 gold, 0 goblins. Doors: east (shut), south (open), west (open).
Your purse holds 0 gold.

> s
You walk south. Spell 2 is committed.
+-------------+-------------+
| gate        | hall        |
|   $5            $10       #
|             |             |
+-----###-----+-----   -----+
              | well        |
              | @ $8        #
              | g           |
              +-----###-----+
@ you   $ gold   g goblin   # shut door   ? door open from one side only
You're at the well. Whatever you shout down it comes back in the same order.
Here: 8 gold, 1 goblin. Doors: north (open), east (shut), south (shut).
Your purse holds 0 gold.

> loot
Spell 3 fizzles: goblins are in the way.

> shoo north
The goblins bolt into the hall with half the gold. Spell 4 is committed.

> loot
The well's gold flies into your purse. Spell 5 is committed.

> look
+-------------+-------------+
| gate        | hall        |
|   $5            $14       #
|             | g           |
+-----###-----+-----   -----+
              | well        |
              | @           #
              |             |
              +-----###-----+
@ you   $ gold   g goblin   # shut door   ? door open from one side only
You're at the well. Whatever you shout down it comes back in the same order.
Here: 0 gold, 0 goblins. Doors: north (open), east (shut), south (shut).
Your purse holds 4 gold.
