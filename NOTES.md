# Notes

## Open questions
- **Can a page be half-written?** SPEC.md only tears the final record. Here a page, the bookmark and
  the trimming of a torn record each happen whole or not at all, as a disk sector's write does.
- **Does a game outlive the program?** SPEC.md calls the storage simulated, so it's kept in the
  program's memory, and quitting ends the game.

## Rules that must always hold
1. A spell that I was told is committed survives every blackout, whole.
2. Any other spell leaves no trace in the dungeon.
3. Recovery reaches the same dungeon however often it's interrupted, and undoes no change twice.
4. A half-written final record is recognised and discarded, and a whole one never is.
5. No page reaches storage before the notebook's records of its changes do.
6. Spells that are under way together act as if they were cast one at a time, in the order of
   their commits. No gold or goblin is made or lost, and no door is open from one side only.
7. The checker tries every write, and never passes a recovery that reached the wrong dungeon.
