# The Forgetful Wizard's Notebook

This is a terminal dungeon game for people who are learning how databases survive crashes. Your
wizard can forget everything at any moment, even halfway through a spell. He gets the dungeon back
from his notebook, which is a write-ahead log, by the recovery method called ARIES. You win by
carrying 120 gold to the gate.

## Running it
    stet build -o wizard

    ./wizard                   # play, and type "help"
    ./wizard play --calm       # play with no blackouts but those that you ask for
    ./wizard play --skip undo  # drop one rule, and watch what breaks
    ./wizard check             # black out at every write of an adventure, and of each recovery
    ./wizard marathon          # recover from a million records

Each command has a `--help`. For a first lesson, run this, or type its lines into the game yourself.

    ./wizard play --calm <<'END'
    loot; east                                  # two spells commit, and no page is written
    begin loot; step; step; step; step; flush   # an unfinished spell's pages reach storage
    blackout; storage                           # the purse has gold that it shouldn't
    doom 2; wake                                # he blacks out again while undoing it
    notebook; wake                              # this time he gets to the end
    END

The last `wake` prints these lines, among others. He finds the record that the second blackout tore,
and carries on undoing the unfinished spell from where he was stopped.

    Record #14 is half-written: its 16 bytes can't pass the checksum.
    ANALYSIS. There's no bookmark, so you read it all, from #1 to #13.
            spell 3 never committed, and got as far as #13
    REDO. You repeat history from #2, committed or not.
       #13  redone: purse.gold is 5
    UNDO. You take back 1 unfinished spell, newest change first.
            #12 was undone before the blackout, so spell 3 skips to #11
       #14  spell 3 compensates for #11: hall.gold back to 10 (next #10)

## What's proved, and what's only tested
The compiler proves these for every game without `--skip`, whatever you type, with any size of memory
and a blackout at any write.

- **Committed spells survive whole, and others leave no trace.** You're told of a commit once it's in
  storage, and never before. A recovery that gets to its end finds just the dungeon that the committed
  spells made, with no spell under way.
- **Interruptions make no difference.** A blackout ends an order or a recovery with nothing more
  written. However often recovery is stopped, the run that ends reaches the same dungeon, and no
  change is undone twice.
- **Spells act as if cast one at a time.** However their steps were interleaved, a commit changes the
  dungeon just as that spell would if it were cast alone at that moment.
- **Nothing is made or lost.** The committed spells always leave 150 gold, 9 goblins and one wizard,
  and no door that's open from one side only.
- **The notebook comes first.** No page reaches storage before the records of its changes do.
- **A torn record is discarded, and a whole one never is.** That covers a record that's cut short at
  any byte, or smudged, which inverts every bit from some byte on.

These are only tested.

- The proofs are about orders and recoveries that end or black out. That none crashes, loops for ever
  or blacks out for no cause is only tested.
- Each step and commit is proved by itself. That a command which commits spells changes the dungeon
  by those and nothing else is only tested.
- Tests alone show that a command is read as what it says and aimed at the right room, that a spell
  waits or fizzles only when it should, that deadlocks are found, and that the game prints the right
  words.
- The checker's search and counts, the marathon's fast copy of the wizard, and the damage that
  `--skip` does are only tested, mostly against slower and plainer versions.

[More on the proofs and tests](#more-on-the-proofs-and-tests) has the details.

## More lessons
### One old dirty page
`flush` writes every dirty page, and `flush PLACE` writes just one. Redo has to begin at the oldest
change that a page may lack, and the purse is used so often that it's seldom pushed out. Here is the
solution without its last line, as it is and with the purse flushed.

    $ (sed '$d' adventures/solution.txt; echo 'checkpoint; blackout; wake') | ./wizard play --calm
    ...
    REDO. You repeat history from #3, committed or not.

    $ (sed '$d' adventures/solution.txt; echo 'flush purse; checkpoint; blackout; wake') | ./wizard play --calm
    ...
    REDO. You repeat history from #169, committed or not.

### Why he follows each rule
`--skip RULE` drops one rule, in a game that can't be won. If a `wake` then ends in a dungeon that
isn't what the spells announced as committed made it, the game is ruined, and exits with 1. You can
still use `notebook`, `storage`, `memory`, `help` and `quit`, to find out why.

**`write-ahead`: the notebook is written before the page,** so that any change in storage can be
undone. Without it, the gate's page is saved with its gold in mid-air, and no record says so.

    $ echo 'begin loot; step; step; step; flush; blackout; wake' | ./wizard play --calm --skip write-ahead
    ...
    The dungeon is RUINED.
      gate.gold is 0 and should be 5

It can fool redo, too. A page is stamped with the number of its last change's record, and redo passes
over any change up to that number. If a blackout loses the record, its number is used again, but the
stamp stays, and redo then passes over new changes that the page never had. So in this lesson, redo
gives the stamp that it trusted, and never says that a change is "already on its page".

    $ (echo 'begin loot; step; step; step; step; cancel; flush; blackout; wake'; echo 'loot; blackout; wake') | ./wizard play --calm --skip write-ahead
    ...
        #4  passed over, as its page is stamped #5: gate.gold should have become 0
    ...
    The dungeon is RUINED.
      gate.gold is 5 and should be 0

**`commit`: a commit is written before it's announced,** so that a spell you were promised survives.
Without it, the whole spell is only drafted, and the blackout takes it.

    $ echo 'loot; blackout; wake' | ./wizard play --calm --skip commit
    ...
    The dungeon is RUINED.
      gate.gold is 5 and should be 0
      purse.gold is 0 and should be 5

**`redo`: waking repeats what the pages lack,** so that a commit needn't wait for its pages. Without
it, the spell is safe in the notebook, but never reaches the dungeon.

    $ echo 'east; blackout; wake' | ./wizard play --calm --skip redo
    ...
    The dungeon is RUINED.
      gate.wizard is 1 and should be 0
      hall.wizard is 0 and should be 1
      hall.seen is 0 and should be 1

**`undo`: waking takes back unfinished spells,** so that a page can be saved in the middle of one.
Without it, half a spell stays for good, and a door is open from one side only.

    $ echo 'begin open south; step; step; step; flush; blackout; wake' | ./wizard play --calm --skip undo
    ...
    The dungeon is RUINED.
      gate.south is 1 and should be 0

### Every blackout at once
`./wizard check` plays adventures/heist.txt, and blacks out at each write in turn, and after the
last. A record is lost, cut short or smudged. It then interrupts each of those recoveries in the same
way. Every trial has to end in the dungeon that a simple model gives for the spells that were
announced as committed, and with no change undone twice.

To check your own adventure, name its file, as in `./wizard check adventures/solution.txt`. It may
use the game's commands for moving, spells, `flush`, `flush PLACE` and `checkpoint`. With
`--skip RULE`, `check` reports the simplest trial that fails, and the commands that repeat it in the
game.

### Reading the code
| In the game | In a database | In src/ |
|-|-|-|
| a room, or the purse | a page | dungeon.stet |
| a spell | a transaction, under strict two-phase locking | spells.stet, wizard.stet, mind.stet |
| his memory | the buffer pool, with steal and no-force | cache.stet |
| the notebook, and drafts | the log, and its unwritten tail | record.stet, notebook.stet |
| the bookmark | the master record, which points to a checkpoint | storage.stet |
| waking | analysis, redo and undo | recovery.stet |
| a volume | a compressed log segment | volume.stet |

## Fine print
The exit code is 1 if a recovery went wrong, and 2 for bad input, such as an option that's given twice.

### Commands and comments
In the game and in an adventure, `;` separates commands, and `#` begins a comment unless a digit
comes directly after it. So `flush #gate` is a plain `flush` and a comment, and `cancel # 2` is a plain
`cancel`. A comment may hold a `#` or a `;`. `#2` is how the game names a record, so a command such as
`cancel #2` only answers `Write the number without a #.` The rest of its line still runs, though
`check` refuses the whole adventure.

Only a line feed ends a line, and a carriage return between words is a space. So that no order hides
in a comment, `check` refuses an adventure in which a comment has a carriage return and then anything
but spaces, tabs, form feeds and carriage returns. It says `wizard: line N: End each line with a line
feed.`, before any trial or any other refusal on that line. In the game, a comment may hold anything.

### The game
- `notebook N` shows every draft, as well as the last N records.
- `flush PLACE` takes any of the 13 pages that `storage` lists, wherever he stands. The page stays in
  memory, clean, and keeps its turn to be pushed out. If it's clean already, or isn't in memory,
  nothing is read or written. The page counts as one write, after one for each draft up to its last
  change.
- On a terminal, `wake` pauses for 60 ms after each line, and more than 50 lines share 3 seconds.
  Output to a file or a pipe has no pauses.
- Only a record can be half-written. A page, the bookmark and the trim of a torn record are written
  whole or not at all.
- A game ends with the program, since the storage is simulated in its memory.

### The checker
- `check` blacks out only at writes and at the end. So `--skip commit --depth 1` finds no harm in
  `loot; drop 5`, which writes nothing.
- `--depth` is the most blackouts in one trial. After each recovery that leaves room for another, the
  wizard plays on with adventures/sequel.txt. That's interrupted at every write too, and the recovery
  from it is left in peace. These trials are counted on a line of their own.
- Trials that leave the very same storage share one run of recovery, but the counts are exactly what
  separate runs would give. Every tear gets a run of its own, which fails unless it trims the record
  first, and then makes the same writes and ends with the same mind as if the record had been lost.
- With `--skip`, only a trial's dungeon is judged. The simplest trial has the fewest blackouts, then
  the earliest first blackout, and so on, with a recovery before its sequel and a lost record before a
  torn one. The sequel needs all four rules, so a skip can only do no harm at `--depth 1`.
- With `--skip write-ahead`, a change that redo passes over counts among the "changes that their pages
  already had".
- `--depth` goes up to 15, or to 9 with `--every-byte`. A deeper one has too many trials to count, and
  exits with 2 before the first, though after any refusal of the adventure itself. With `--skip`, it
  goes up to 20 either way.
- Every other check runs to its end, and shows no progress. Each level takes about six times as long
  as the one before. The heist takes about 9 s at depth 6, and 8 minutes with `--every-byte --depth 7`.

### The marathon
With all 13 pages in memory, which is the default, a faster copy of the wizard writes the very same
records, up to the last time that no spell is under way. That usually leaves the wizard a few hundred,
and very seldom over ten thousand. It binds them into volumes, at about 1.4 bytes each. Recovery checks
and reads all of each volume, but where several changes overwrite one cell, it only makes the last,
though it counts them all as redone. It undoes very little. With a smaller `--memory`, the wizard
writes every record himself, at about 0.2 s and 24 MB for each million.

### Speed
| Command | Work | Four cores | One core | Memory |
|-|-|-|-|-|
| `check` | 32,631 trials, and 31,992 that play on | 8 ms | 22 ms | 3 MB |
| `check --depth 3` | 1.5 and 2 million, with up to three blackouts each | 42 ms | 160 ms | 3 MB |
| `check adventures/long.txt` | 333,291 and 337,185, for 400 orders | 65 ms | 260 ms | 3 MB |
| `check adventures/long_unsaved.txt` | 350,644 and 330,462, with no flush or checkpoint | 120 ms | 460 ms | 3 MB |
| `marathon` | a million records, written and recovered | 18 ms | 25 ms | 5 MB |
| `marathon --records 50000000` | 50 million, recovered in 11 ms | 0.7 s | 1.1 s | 75 MB |

### More on the proofs and tests
The main claims are on `recover`, `Wizard.advance`, `Wizard.flush`, `obey`, `Game` and `checker.check`,
and in alone.stet, record.stet, script.stet and volume.stet. src/proofs/ has the lemmas. Recovery is
proved for any storage that keeps the rules in history.stet, ledger.stet and bookmark.stet, even with
volumes. That the marathon and the checker give it such storage is only tested.

- **Spells.** It's proved that a spell keeps a lock on each cell that it has touched, and that no lock
  outlives it. Its steps, taken alone, are proved to do what the model does, and to call for a fizzle
  just when the model refuses. That assumes that a walk begins in the wizard's room, and that nobody
  loots the purse. The reason that he gives for a fizzle is only tested.
- **Records.** It's proved that every record reads back as it was written, that one with a single
  wrong byte is refused, and that no bytes can crash the decoder. Other damage is left to the 32-bit
  checksum.
- **Waking.** The schedule of pauses is proved never to pass 3 seconds, and to give each line 60 ms if
  there are 50 or fewer. That `wake` keeps to it and shows every line is only tested. So is when
  blackouts come, and that recovery reads no further back than it has to, keeps the size of his memory
  and carries on numbering spells from the right one.
- **Flushing.** Even with `--skip`, it's proved that flushing one page changes no other. Unless he
  blacks out, a flush leaves the dungeon that `look` draws as it was, and each dirty page that's
  flushed is saved as he remembers it, stays in memory, clean, and keeps its turn. That a typed `flush`
  asks for the right pages, and the number and order of its writes, are only tested.
- **Skipping a rule.** It's proved that a `wake` ruins such a game just when its dungeon isn't the
  model's, that the numbers picked out as wrong are just those that differ, and that no command changes
  a ruined game's storage or memory, or the rule that's skipped. A game that skips none is never
  ruined. That the model hears of just the announced commits, that only the named rule is dropped,
  that the damage crashes nothing, and that the commands which `check` prints ruin the game, are only
  tested.
- **The checker's trials.** Its verdict on a recovery is proved to pass no dungeon but the model's. It
  stands in for an interrupted run by repeating that run's first writes. That a real blackout would
  leave the same storage is only tested, against a plain checker that lights a real fuse for every
  trial. Its search and its audit of the notebook are also tested on recoveries with planted faults.
- **The checker's refusals.** It's proved that an adventure is refused if a comment hides anything
  behind a carriage return, and that a search is only refused as too deep before its first trial, at
  the depths above. That it always is at those, the refusals' words and lines, that no other adventure
  is asked for a line feed, and that a `#` before a digit is refused, are only tested.
- **The marathon.** It's proved that if a volume can be read at all, each change in it has the cell
  and the value that it was given, and that recovery's shortcut keeps the first change to each page
  and the last to each cell. That volumes get well-formed records and can be read, and the rest of
  each record, are only tested. Nothing is proved of the faster wizard (dice.stet, playbook.stet,
  sprint.stet and relay.stet), which tests compare with the real one record by record.

Tests also compare random adventures with the model. Those in src/scenes/ run whole commands, and
compare what they print with src/transcripts/. The scripts in test/ run the first lesson and the four
on rules as they're shown here, and hold the built program to SPEC.md's sizes and times. slow/deep.sh
runs two checks that take minutes.

A few rules are checked as the program runs. A record has to be appended at the position that its
number gives, and to have the right checksum before it's used. Where the checker repeats a page's
write, the notebook has to reach its stamp. The checker's 128-bit counts can't wrap unnoticed, and
every marathon compares its recovered dungeon with the model's.
