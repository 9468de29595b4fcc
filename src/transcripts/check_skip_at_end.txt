A trial FAILED. The wizard blacked out
  at the end of the adventure
and after the next recovery, gate.gold was 5 and not 0.

To watch it, type these into: wizard play --calm --memory 13 --skip commit
loot
e
blackout
wake
