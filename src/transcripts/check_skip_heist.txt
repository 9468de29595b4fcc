A trial FAILED. The wizard blacked out
  at write 38 of the adventure, just before writing record #33
and after the next recovery, well.goblins was 0 and not 1.

To watch it, type these into: wizard play --calm --memory 4 --skip write-ahead
doom 38 lost
loot
begin open south
step open
step open
step open
east
begin loot
step loot
step loot
step loot
begin drop 3
step drop
step drop
checkpoint
step drop
finish loot
south
begin shoo north
step shoo
step shoo
step shoo
flush
finish open
wake
