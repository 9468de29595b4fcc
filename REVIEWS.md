# Reviews

## 2027-01-06, at 4f97d11
One bug, of time and memory. I saw no wrong dungeon, lost spell or panic.

### Bug: with a rare seed, a long marathon takes over ten times the time and memory
**Input:** `wizard marathon --records 400000000 --seed 46`, with the default `--memory`. It shows
sooner with `--records 50000000`, though not with 20 million.

**Right answer:** about 6 s and 560 MB, as with `--seed 1`. README.md says that with all 13 pages in
memory, a faster copy of the wizard writes "all but the last few hundred records", at "about 1.4
bytes each". It gives 0.7 s and 75 MB for 50 million, and makes no exception for any seed.

**What it did:** it reached the right dungeon, but at this cost, and with no warning.

| Records | Seed 46 | Its recovery | Seed 1 or 45 | Its recovery |
|-|-|-|-|-|
| 50 million | 5 to 9 s, 602 MB | 456 to 763 ms | 0.7 s, 73 MB | 11 ms |
| 200 million | 60 s, 4,036 MB | 5,184 ms | 3.3 s, 279 MB | 34 ms |
| 400 million | 76 s, 8,612 MB | 7,697 ms | 5.9 s, 555 MB | 74 ms |

At that rate, the four billion records that seed 1 fits in 5.5 GB would need about 90 GB. I didn't run
that. Of seeds 0 to 999, only 46 does this within 50 million records. I didn't survey longer runs.

### For the owner to decide
These follow README.md, NOTES.md or a ticket, but could hurt or mislead a learner.
- `begin loot; begin open south; step; cancel # 2` cancels both spells, since `# 2` is a comment.
  Likewise `flush #gate` writes every dirty page.
- After `begin loot; step; step; step`, `doom 2; flush gate` blacks out before the page is saved,
  though the ticket says "straight away" and "one write". This is NOTES.md's open question.
- NOTES.md says that one recovery in four is interrupted. Over seeds 0 to 399, `blackout; wake` is
  interrupted 105 times, but `loot; blackout; wake` never is, as the next blackout is left waiting.
- For the adventure `loot; drop 5`, `check --skip commit --depth 1` says that the skip "did no harm".
  It makes no write, so only its end is tried, though a `blackout` after `loot` ruins that game.
- An adventure whose lines end in a bare carriage return, and whose first is a comment, is all
  comment. `check` passes it with exit 0, and the only sign is "0 orders" in its first line.

### What I tried
- About 23,000 random games, with and without each `--skip`, calm or not, with 1 to 4 or 13 pages of
  memory. A separate model judged every announced commit, the dungeon after every `wake` and each
  list of wrong numbers. Pages' stamps were compared with the notebook's length.
- About 23,000 random adventures through `check`, at depths 1 to 3. The commands that it printed
  always ruined the game as promised, and where it passed, its count of writes was the game's.
- About 23,000 marathons of up to 3 million records, 1,000 of 50 million, and one of four billion.
- A game of a million records, 20,000 spells under way at once, adventures of 4,000 orders (29 s)
  and of 400 spells at once (19 s), `--depth` 6 and 20, and `wake`'s pauses on a terminal.
- Adventures that were empty, cut short, doubled, linked, piped or in UTF-16. Random bytes, numbers
  at each limit, and the game's own output as its input.

## 2027-01-06, again, at 61bb6bb
I found no new bug. The one above is still open. Of seeds 0 to 67 at a billion records, only 46 passed
2.5 GB, where I stopped it. The rest reached the right dungeon.

### For the owner to decide
These break no rule, but could mislead a learner or waste their time.
- `check --every-byte --depth 7` works silently for 113 s, and then says only `that's too many trials
  to count, so lower --depth`, with exit 2. README.md gives that limit. `--depth 20` says so at once,
  but `--depth 12` and 14 had printed nothing when I stopped them at 100 s.
- Of two `--skip`s, only the last counts. With `play --calm --skip commit --skip undo`, the lesson
  `loot; blackout; wake` ends well. The only sign is that the opening names just `undo`.
- With `play --calm --skip write-ahead`, type `begin loot; step; step; step; step; cancel; flush;
  blackout; wake; loot; blackout; wake`. Redo says `#4  already on its page: gate.gold became 0`, and
  the ruin then says `gate.gold is 5 and should be 0`. The ruin is right, but nothing tells the
  learner that the page's stamp came from a lost record, and fooled redo.
- `notebook N` also shows every draft, though `help` says the last N records. After
  `loot; east; east; east; east`, `notebook 1` shows seven.

### What I tried
The first review mostly judged outcomes, so I looked at how they're reached, which is only tested.
- About 10,000 random games against a second implementation, which I wrote after reading the code.
  They agreed on the order of every read, eviction and write, each wait, deadlock and reason to fizzle,
  what analysis, redo and undo found, and the moment of each win or ruin. That was with 1 to 13 pages,
  and with or without each `--skip`. It took in about 3,400 deadlocks and 1,600 wins.
- About 4,000 adventures through `check` at depths 1 to 3, some with `--every-byte`, against a plain
  search in that implementation. They agreed on the counts of trials and sequels, and on the simplest
  failing trial. At depth 1, I also compared the counts of torn records and of changes.
- Each `--skip` with each `--memory`, on the five adventures and an empty one. All fail, as promised.
- Input and output as a terminal or a pipe, in all four pairs. Ctrl-D within a line, signals during
  `wake`, `check` and `marathon`, unreadable input, and a full output device (a message, and exit 101).
- Repeated and malformed options, a 300 MB comment, and Unicode spaces and control characters.
- 3,000 interrupted recoveries in a row, adventures of 3,000 fizzles or walks, and the same `check`
  and `marathon` on one, two and four cores.
