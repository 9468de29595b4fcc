# The adventure that the checker interrupts. It's written in the game's own commands.

# A spell commits, but its pages stay in memory.
loot

# A door is left open from one side only, while the wizard walks on.
begin open south; step open; step open; step open
east

# Two spells each lift the gold that the other needs. One fizzles, just after a checkpoint.
begin loot; step loot; step loot; step loot
begin drop 3; step drop; step drop
checkpoint
step drop
finish loot

# A goblin is in mid-air, and half-finished spells reach storage.
south
begin shoo north; step shoo; step shoo; step shoo
flush
finish open
checkpoint
finish shoo
loot

# A spell is canceled after its changes were written.
begin open east; step; step; step; step
flush
cancel open
open south

# Three spells are still under way at the end.
begin drop 10; begin open east
south
begin open west
step; step; step
north
