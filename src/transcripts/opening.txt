THE FORGETFUL WIZARD'S NOTEBOOK

You are a great wizard, apart from one thing: at any moment you may black out,
and forget everything. So you note each change in your notebook before it's
made for good. When you wake, the notebook is how you put the dungeon right.

Carry 120 gold back to the gate. Type "help" for the commands, or try "loot".

+-------------+
| gate        |
| @ $5
|             |
+-----###-----+
@ you   $ gold   g goblin   # shut door   ? door open from one side only
You're at the gate. Daylight falls through a rusted portcullis.
Here: 5 gold, 0 goblins. Doors: east (open), south (shut).
Your purse holds 0 gold.
