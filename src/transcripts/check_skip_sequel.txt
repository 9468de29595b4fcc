A trial FAILED. The wizard blacked out
  at write 1 of the adventure, just before writing record #1
  at write 7 of the sequel to recovery 1, just before writing record #7
and after the next recovery, purse.gold was 4 and not 5.

To watch it, type these into: wizard play --calm --memory 4 --skip write-ahead
doom 1 lost
loot
wake
doom 7 lost
loot
begin drop 1
step
step
flush
checkpoint
wake
