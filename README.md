# The Forgetful Wizard's Notebook

A terminal dungeon game about how databases survive crashes. Your wizard can forget everything at
any moment, even halfway through a spell. He gets the dungeon back from a write-ahead log, by ARIES.
Carry 120 gold to the gate to win.

    stet build -o wizard

    ./wizard                   # play, and type "help"
    ./wizard play --calm       # play with no blackouts but those that you ask for
    ./wizard play --skip undo  # drop one rule, and watch what breaks
    ./wizard check             # black out at every write of an adventure, and of each recovery
    ./wizard marathon          # recover from a million records

Each command has a `--help`. The exit code is 1 if a recovery went wrong, and 2 for bad input,
such as an option that's given twice.

In the game and in an adventure, `;` separates commands, and `#` begins a comment unless a digit
comes directly after it. `#2` is how the game names a record, so a command such as `cancel #2` does
nothing but answer `Write the number without a #.` The rest of its line still runs, though `check`
refuses the whole adventure. A comment may hold a `#` or a `;`, so `loot # see #2` loots.

Only a line feed ends a line, with or without a carriage return before it. So that no order hides in
a comment, `check` refuses an adventure in which a comment holds a carriage return that's followed,
before the next line feed, by anything but spaces, tabs, form feeds and carriage returns. It tries no
trial, and exits with 2 and `wizard: line N: End each line with a line feed.` That comes before any
other refusal on its line. In the game, a comment may hold anything.

## A first lesson
Type these lines into `./wizard play --calm`.

    loot; east                                  # two spells commit, and no page is written
    begin loot; step; step; step; step; flush   # an unfinished spell's pages reach storage
    blackout; storage                           # the purse has gold that it shouldn't
    doom 2; wake                                # he blacks out again while undoing it
    notebook; wake                              # this time he gets to the end

The last `wake` prints, among other lines:

    Record #14 is half-written: its 16 bytes can't pass the checksum.
    ANALYSIS. There's no bookmark, so you read it all, from #1 to #13.
            spell 3 never committed, and got as far as #13
    REDO. You repeat history from #2, committed or not.
       #13  redone: purse.gold is 5
    UNDO. You take back 1 unfinished spell, newest change first.
            #12 was undone before the blackout, so spell 3 skips to #11
       #14  spell 3 compensates for #11: hall.gold back to 10 (next #10)

On a terminal, `wake` pauses for 60 ms after each line, and more than 50 lines share 3 seconds.
Output to a file or a pipe has no pauses.

| In the game | In a database | In src/ |
|-|-|-|
| a room, or the purse | a page | dungeon.stet |
| a spell | a transaction, under strict two-phase locking | spells.stet, wizard.stet, mind.stet |
| his memory | the buffer pool, with steal and no-force | cache.stet |
| the notebook, and drafts | the log, and its unwritten tail | record.stet, notebook.stet |
| the bookmark | the master record, which points to a checkpoint | storage.stet |
| waking | analysis, redo and undo | recovery.stet |
| a volume | a compressed log segment | volume.stet |

## One old dirty page
`flush` writes every dirty page. `flush PLACE` writes just one, which can be any of the 13 that
`storage` lists, wherever he stands. The page stays in memory, clean, and keeps its turn to be pushed
out. If it's clean already, or isn't in memory, nothing is read or written. `doom` and `check` count
the page as one write. As always, any drafts up to its last change go first, at one write each.

Redo has to begin at the oldest change that a page may lack, and the purse is used so often that it's
seldom pushed out. Here is the solution without its last line, as it is and with the purse flushed.

    $ (sed '$d' adventures/solution.txt; echo 'checkpoint; blackout; wake') | ./wizard play --calm
    ...
    REDO. You repeat history from #3, committed or not.

    $ (sed '$d' adventures/solution.txt; echo 'flush purse; checkpoint; blackout; wake') | ./wizard play --calm
    ...
    REDO. You repeat history from #169, committed or not.

## Why he follows each rule
`--skip RULE` drops one rule, in a game that can't be won. If a `wake` then ends in a dungeon that
isn't what the spells announced as committed made it, the game is ruined, and exits with 1. You can
still use `notebook`, `storage`, `memory`, `help` and `quit`, to find out why.

**`write-ahead`: the notebook is written before the page,** so that any change in storage can be
undone. Without it, the gate's page is saved with its gold in mid-air, and no record says so.

    $ echo 'begin loot; step; step; step; flush; blackout; wake' | ./wizard play --calm --skip write-ahead
    ...
    The dungeon is RUINED.
      gate.gold is 0 and should be 5

It can fool redo, too. A page is stamped with the number of its last change's record, and redo passes
over any change up to that number. If a blackout loses the record, its number is used again, but the
stamp stays, and redo then passes over new changes that the page never had. So in this lesson, redo
gives the stamp that it trusted, and never says that a change is "already on its page".

    $ (echo 'begin loot; step; step; step; step; cancel; flush; blackout; wake'; echo 'loot; blackout; wake') | ./wizard play --calm --skip write-ahead
    ...
        #4  passed over, as its page is stamped #5: gate.gold should have become 0
    ...
    The dungeon is RUINED.
      gate.gold is 5 and should be 0

**`commit`: a commit is written before it's announced,** so that a spell you were promised survives.
Without it, the whole spell is only drafted, and the blackout takes it.

    $ echo 'loot; blackout; wake' | ./wizard play --calm --skip commit
    ...
    The dungeon is RUINED.
      gate.gold is 5 and should be 0
      purse.gold is 0 and should be 5

**`redo`: waking repeats what the pages lack,** so that a commit needn't wait for its pages. Without
it, the spell is safe in the notebook, but never reaches the dungeon.

    $ echo 'east; blackout; wake' | ./wizard play --calm --skip redo
    ...
    The dungeon is RUINED.
      gate.wizard is 1 and should be 0
      hall.wizard is 0 and should be 1
      hall.seen is 0 and should be 1

**`undo`: waking takes back unfinished spells,** so that a page can be saved in the middle of one.
Without it, half a spell stays for good, and a door is open from one side only.

    $ echo 'begin open south; step; step; step; flush; blackout; wake' | ./wizard play --calm --skip undo
    ...
    The dungeon is RUINED.
      gate.south is 1 and should be 0

## The checker
`./wizard check` plays adventures/heist.txt, and blacks out at each write in turn, and after the
last. A record is lost, cut short or smudged. It then interrupts each of those recoveries in the same
way. Every trial has to end in the dungeon that a simple model gives for the spells that were
announced as committed, and with no change undone twice.

After each recovery that leaves room for another blackout, the wizard plays on with
adventures/sequel.txt. That's interrupted at every write too, and the recovery from it is left in
peace. These trials are counted on a line of their own.

Trials that leave the very same storage share one run of recovery. Every tear gets a run of its own,
which has to begin by trimming the record. It then has to make the same writes, and end with the same
mind, as the run for which that record was lost, or it fails even with the right dungeon. Only then do
the two share their interruptions. The counts that `check` prints are exactly what running each trial
separately would give. With `--skip write-ahead`, a change that redo passes over counts among the
"changes that their pages already had". Each level of `--depth` takes about six times as long as the
one before.

To check your own adventure, name its file, as in `./wizard check adventures/solution.txt`. It may
use the game's commands for moving, spells, `flush`, `flush PLACE` and `checkpoint`.

With `--skip RULE`, only a trial's dungeon is judged. `check` reports the simplest trial that fails,
and the commands that repeat it in the game. That's the one with the fewest blackouts, then the
earliest first blackout, and so on, with a recovery before its sequel and a lost record before a torn
one. The sequel needs all four rules, so a skip can only do no harm at `--depth 1`.

## The marathon
With all 13 pages in memory, which is the default, a faster copy of the wizard (relay.stet and
sprint.stet) writes up to the last time that no spell is under way, whatever the seed. That usually
leaves a few hundred records, and very seldom over ten thousand. It makes the very same records, and
binds them into volumes, at about 1.4 bytes each. Recovery checks each volume's checksum and reads all
of it, but where several changes overwrite one cell, it only makes the last. With a smaller
`--memory`, the wizard writes every record himself, at about 0.2 s and 24 MB for each million.

The marathon measures analysis and redo, and undoes very little. Its "changes redone" includes those
that it skips as overwritten.

## Limits
- Only a record can be half-written. A page, the bookmark and the trim of a torn record are written
  whole or not at all.
- A game ends with the program, since the storage is simulated in its memory.
- `--depth` goes up to 15, or to 9 with `--every-byte`. A deeper one has too many trials to count, and
  exits with 2 before the first, though after any refusal of the adventure itself. With `--skip`, it
  goes up to 20 either way.
- Every other check runs to its end, though deep ones take very long. The heist takes about 9 s at
  depth 6, and about 8 minutes with `--every-byte --depth 7`.

## Speed
| Command | Work | Four cores | One core | Memory |
|-|-|-|-|-|
| `check` | 32,631 trials, and 31,992 that play on | 8 ms | 22 ms | 3 MB |
| `check --depth 3` | 1.5 and 2 million, with up to three blackouts each | 42 ms | 160 ms | 3 MB |
| `check adventures/long.txt` | 333,291 and 337,185, for 400 orders | 65 ms | 260 ms | 3 MB |
| `check adventures/long_unsaved.txt` | 350,644 and 330,462, with no flush or checkpoint | 120 ms | 460 ms | 3 MB |
| `marathon` | a million records, written and recovered | 18 ms | 25 ms | 5 MB |
| `marathon --records 50000000` | 50 million, recovered in 11 ms | 0.7 s | 1.1 s | 75 MB |

## What's proved
These hold in every game without `--skip`, whatever the player types, with any size of memory and a
blackout at any write. *The promised dungeon* is the one made by the spells whose commit records are
in storage.

- **Committed spells survive whole, and others leave no trace.** The promised dungeon changes only
  when a spell commits. The player is then told, and is never told before the commit is in storage.
  A recovery that gets to its end finds just that dungeon, with no spell under way.
- **Interruptions make no difference.** A recovery that's stopped at any write leaves the same
  dungeon promised, and storage fit for the next attempt. No change is undone twice.
- **Spells act as if cast one at a time.** However their steps were interleaved, a commit changes the
  promised dungeon just as that spell would if it were cast alone at that moment. A spell keeps a lock
  on each cell that it has touched, and no lock outlives its spell.
- **Nothing is made or lost.** A spell puts down all that it lifted. The promised dungeon always has
  150 gold, 9 goblins and one wizard, and no door that's open from one side only.
- **The notebook comes first.** A page is stamped with the number of its latest change's record. For
  each page in storage, the records up to its stamp are in storage too, and it holds just what they
  made it.
- **A torn record is discarded, and a whole one never is.** That covers a record that's cut short at
  any byte, or smudged, which inverts every bit from some byte on. Every record reads back as it was
  written, one with a single wrong byte is refused, and no bytes can crash the decoder. Other damage
  is left to the 32-bit checksum.
- **A blackout ends an order or a recovery,** with nothing more written.
- **A spell's steps, taken alone, do what the checker's model does,** and call for a fizzle just when
  the model refuses the spell. That assumes that a walk begins in the wizard's room, and that nobody
  loots the purse. That the wizard gives up on a spell only when he should is only tested.
- **Volumes keep their changes.** If a volume can be read at all, each change in it has the cell and
  the value that it was given. Recovery's shortcut through a volume keeps the first change to each
  page and the last to each cell.

With `--skip`, it's proved that a `wake` ruins the game just when it ends in a dungeon that isn't the
model's, that the numbers picked out as wrong are just those that differ, and that no command changes
a ruined game's storage or memory. That the model hears of just the commits that were announced is
only tested. No command changes which rule is skipped, and a game that skips none is never ruined.

With or without `--skip`, it's proved that flushing one page changes no other, in memory or in
storage. Unless he blacks out, flushing one page or all of them leaves the dungeon that `look` draws
as it was. Each dirty page that's flushed is then saved as he remembers it, stays in memory, clean,
and keeps its turn to be pushed out. That a typed `flush` or `flush PLACE` asks for the right pages,
and the number and order of its writes, are only tested.

Of `check`, it's proved that an adventure is refused if a comment hides anything behind a carriage
return. The refusal's words and line, and that no other adventure gets it, are only tested. It's also
proved that a search is only refused as too many trials to count before its first trial, and at the
depths under Limits. That it always is at those is only tested.

The claims are on `recover`, `Wizard.advance`, `Wizard.flush`, `obey`, `Game` and `checker.check`, and
in alone.stet, record.stet, script.stet and volume.stet. Storage is *sound* if its pages, notebook and
bookmark keep the rules in history.stet, ledger.stet and bookmark.stet. src/proofs/ has the lemmas.

### Where the proofs stop
- They're about calls that return or black out. That an order or a recovery never panics, loops for
  ever, or blacks out with no fuse is only tested.
- Each step, commit and undo is proved by itself. For a whole command, it's proved that the promised
  dungeon stays as it was if no spell commits. If some do, it's only tested that the command changes
  it by those spells and nothing else.
- Recovery is proved for any sound storage, even with volumes, whether redo skims them or not. That
  the marathon and the checker give it sound storage is only tested.
- Nothing is proved of the marathon's faster copy of the wizard (dice.stet, playbook.stet, sprint.stet
  and relay.stet). That it gives volumes well-formed records, that they can be read, and that a
  record's kind, spell and links read back from one, are only tested.
- The checker's search, its audit and its counts aren't proved. Its verdict on a recovery is proved
  to pass no dungeon but the model's. It stands in for an interrupted run by repeating that run's
  first few writes, and it's only tested that a real blackout would leave the same storage.

## What's only tested
- That a deadlock is found, that a spell waits or fizzles only when it should, that it gives the true
  reason, that an order is aimed at the right room, and all that the game prints.
- That each command is read as what it says, that one with a `#` before a digit is refused, and that
  a blackout comes after 30 to 75 writes.
- That `wake` shows every line and keeps to its schedule of pauses. The schedule itself is proved
  never to pass 3 seconds, and to give each line 60 ms if there are 50 or fewer.
- That recovery reads no further back than it has to, keeps the size of his memory, and carries on
  numbering spells from the right one.
- The checker is tested on recoveries with planted faults, including ones that only go wrong after a
  trim or in the sequel. It's also compared with a plain checker, which lights a real fuse for every
  trial. That's all that shows that recovery pays no heed to the fuse before it strikes.
- The faster wizard is compared with the real one record by record: on the marathon's own dice, and
  on loaded dice in random dungeons. Its search for deadlocks is tried on every chain of waits. That
  it never hands over early is tested for random seeds and lengths, and its dice on each of the rare
  numbers that have to be drawn again.
- Random adventures with repeated blackouts are compared with the model.
- That `--skip` drops just its own rule, and that the damage crashes nothing. The simplest trial is
  compared with the plain checker's, and the commands that `check` prints are typed into the game,
  for random adventures. The four lessons above are run as they're shown, and the stamps that redo
  gives are followed through random games.
- The scripts in test/ hold the built program to the sizes and times in SPEC.md, and to the answers
  that it gave on a heavy load before it was tuned. slow/deep.sh runs two checks that take minutes.

## What's checked at run time
Each record has to be appended at the position that its LSN gives, and to have the right checksum
before it's used. That's checked at every read of the last record or of a volume. Any other record is
checked once, as the next is written, and can't change after that. Where the checker repeats a run's
writes, it checks on every call that the notebook reaches the page's stamp. Every marathon compares
its recovered dungeon with the model's. The checker counts in 128 bits, which would take centuries to
fill, and each sum is checked so that none can wrap.
