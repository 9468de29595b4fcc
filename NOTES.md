# Notes

## Rules that must always hold
With `--skip`, whatever in rules 1, 2, 4 and 5 rests on the skipped rule is meant to break.

1. A spell that I was told is committed survives every blackout whole, and any other leaves no trace
   in the dungeon.
2. Recovery reaches the same dungeon however often it's interrupted, and undoes no change twice.
3. A half-written final record is recognised and discarded, and a whole one never is.
4. No page reaches storage before the notebook's records of its changes do.
5. Spells that are under way together act as if they were cast one at a time, in the order of
   their commits. No gold or goblin is made or lost, and no door is open from one side only.
6. `check` tries every write, never passes a recovery that reached the wrong dungeon, and never
   refuses to count once it has begun. Trials share a recovery only where it has seen, or it's
   proved, that they would make the same writes and end alike.
7. A comment never swallows part of an order unnoticed. The game and `check` refuse a command with a
   `#` directly before a digit, and `check` never passes an adventure with orders hidden behind a
   carriage return.
8. However long a recovery is, I see all of it, and its pauses cost me 3 seconds at most.
9. `--skip` drops the one rule that it names, and nothing else. Without it, none is ever dropped.
10. With a rule skipped, every wrong dungeon after a `wake` is called ruined, no right one is, and no
    damage crashes the game or `check`. The commands that `check --skip` prints ruin that game at
    their last `wake`, and no sooner, with the same first wrong number.
11. `flush` writes every dirty page, in the order of their positions in his memory. `flush PLACE`
    changes neither that order nor any other page, in memory or in storage, and never changes what
    `look` shows unless he blacks out.
12. With all 13 pages, no seed makes a marathon much slower or larger than another.

## Other rules that a player would notice
- A spell is aimed from the room where it's begun, and carries on there if the wizard leaves.
- A walk is a spell too, but is never left under way. It fizzles if another spell has locked the
  wizard's own side of the door. If a `shut` has only reached the far side, he gets through first.
- Locks are exclusive, even for a step that only reads, and each covers one number on a page.
- A spell that has to wait stays under way until it's stepped again. In a deadlock, whichever of the
  spells is stepped first fizzles.
- `step`, `finish` and `cancel` apply to every spell under way, oldest first, unless one is named.
- A spell with several reasons to fizzle gives one: the door before goblins, and goblins before gold.
- A spell that changes nothing, such as `drop 0`, still begins and commits.
- If a blackout loses a spell's first record, its number is used again.
- Goblins snatch half of a room's gold, rounded down, and drop it in the room that they're shooed to.
- The game isn't won while a spell has the purse locked, however much it holds.
- Looking at anything reads no page into memory and writes nothing. `look` shows unfinished spells' work.
- A terminal dims the details of spells and recoveries, but nothing that the player asks to see.
- If the system ends one of `wake`'s pauses late, that comes off the next. Only the last can overrun.
- Unless the game is calm, a blackout comes after 30 to 75 writes. `doom` replaces the one that's
  waiting, and `blackout` leaves it waiting. Only if none is waiting at a `wake` is one recovery in
  four interrupted.
- `flush PLACE` takes a page's whole name. Any other words get `Which page?`, even if he's out cold.
- The echo of a command shows each tab, form feed or carriage return between words as one space, as
  `check --skip` prints it, and any other control character as U+FFFD.
- A checkpoint is only taken when the player asks, and at the end of each recovery.
- A damaged record anywhere but at the end can only come from a bug, so reading one stops the program.
- `check` reports an order that the wizard refuses before it tries any blackout. A line that can't be
  read, even a later one, is reported before that.
- `REDO. You skip it.` and `UNDO. You skip it.` are shown even if there was nothing to redo or undo.
- With `--skip write-ahead`, the stamp that redo gives is the page's just then, in memory or else in
  storage, and it reads no page to show it.
- A ruined game gives a malformed command its usual refusal, and exits with 1 at the end of its input
  as well as at `quit`.
- The commands that `check --skip` prints include any of the sequel's that the wizard refuses.
- An option that's given twice is refused even if it's a flag, or has the same value both times. But
  `--help` shows the help at once, so nothing after it is refused, nor a repeated flag before it.
- `--records` goes up to four billion, if memory has room for them.
