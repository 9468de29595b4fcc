
> help
Moving     north, east, south, west (or n, e, s, w), look
Spells     loot             take this room's gold, if no goblin guards it
           drop N           leave N gold here
           open DIR         open a door, if no goblin is here
           shut DIR         shut one, if no goblin is on either side
           shoo DIR         drive the goblins out. They snatch half the gold
Slowly     begin SPELL      start a spell, as in "begin open south"
           step [WHICH]     take one step. WHICH is a number, a name, or all
           finish [WHICH]   take all the steps that it can
           cancel [WHICH]   undo it
Reading    notebook [N|all] the log: its last 20 records, or N
           memory           the pages in your head
           storage          the pages that would survive a blackout
           spells           the spells under way, and their locks
Writing    flush            write out every page that you've changed
           flush PLACE      write just one: a room, or the purse
           checkpoint       note where things stand, to shorten recovery
Forgetting blackout         forget everything, now
           doom N [HOW]     black out at the Nth write from now. HOW is what
                            becomes of a record: cut, smudged or lost
           wake             recover. Try "doom 2" first
Also       quiet, verbose   hide or show each spell's records and writes
           help, quit       and you can put ; between commands

> xyzzy
That isn't something that you know how to do. Try "help".

> doom 0
Say which write, from 1, as in "doom 3" or "doom 3 smudged".

> go up
Which way? Say north, east, south or west.

> north
There's only a wall that way.

> step
No such spell is under way.

> drop
How much? Say a number, as in "drop 5".

> wake
You're awake already.
