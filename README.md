# The Forgetful Wizard's Notebook

A terminal dungeon game about how databases survive crashes. Your wizard can forget everything at
any moment, even halfway through a spell. He gets the dungeon back from a write-ahead log, by ARIES.
Carry 120 gold to the gate to win.

    stet build -o wizard

    ./wizard                 # play, and type "help"
    ./wizard play --calm     # play with no blackouts but those that you ask for
    ./wizard check           # black out at every write of an adventure, and of each recovery
    ./wizard marathon        # recover from a million records

Each command has a `--help`. The exit code is 1 if a recovery went wrong, and 2 for bad input.

## A first lesson
Type these lines into `./wizard play --calm`.

    loot; east                                  # two spells commit, and no page is written
    begin loot; step; step; step; step; flush   # an unfinished spell's pages reach storage
    blackout; storage                           # the purse has gold that it shouldn't
    doom 2; wake                                # he blacks out again while undoing it
    notebook; wake                              # this time he gets to the end

The last `wake` prints, among other lines:

    Record #14 is half-written: its 16 bytes can't pass the checksum.
    ANALYSIS. There's no bookmark, so you read it all, from #1 to #13.
            spell 3 never committed, and got as far as #13
    REDO. You repeat history from #2, committed or not.
       #13  redone: purse.gold is 5
    UNDO. You take back 1 unfinished spell, newest change first.
            #12 was undone before the blackout, so spell 3 skips to #11
       #14  spell 3 compensates for #11: hall.gold back to 10 (next #10)

| In the game | In a database | In src/ |
|-|-|-|
| a room, or the purse | a page | dungeon.stet |
| a spell | a transaction, under strict two-phase locking | spells.stet, wizard.stet, mind.stet |
| his memory | the buffer pool, with steal and no-force | cache.stet |
| the notebook, and drafts | the log, and its unwritten tail | record.stet, notebook.stet |
| the bookmark | the master record, which points to a checkpoint | storage.stet |
| waking | analysis, redo and undo | recovery.stet |
| a volume | a compressed log segment | volume.stet |

## The checker
`./wizard check` plays adventures/heist.txt, and blacks out at each write in turn, and after the
last. A record is lost, cut short or smudged. It then interrupts each of those recoveries in the same
way. Every trial has to end in the dungeon that a simple model gives for the spells that were
announced as committed, and with no change undone twice.

After each recovery that leaves room for another blackout, the wizard plays on with
adventures/sequel.txt. That's interrupted at every write too, and the recovery from it is left in
peace. These trials are counted on a line of their own.

Trials that leave the very same storage share one run of recovery. Every tear gets a run of its own,
which has to begin by trimming the record. It then has to make the same writes, and end with the same
mind, as the run for which that record was lost. Only then do the two share their interruptions. The
counts that `check` prints are what running each trial separately would give. If they'd pass 2^63, it
exits with 2.

To check your own adventure, name its file, as in `./wizard check adventures/solution.txt`. It may
use the game's commands for moving, spells, `flush` and `checkpoint`.

## The marathon
With all 13 pages in memory, which is the default, a faster copy of the wizard writes all but the
last few hundred records (relay.stet and sprint.stet). It makes the very same records, and binds them
into volumes, at about 1.4 bytes each. Recovery checks each volume's checksum and reads all of it,
but where several changes overwrite one cell, it only makes the last. With a smaller `--memory`, the
wizard writes every record himself, at about 0.2 s and 24 MB for each million.

## Speed
| Command | Work | Four cores | One core | Memory |
|-|-|-|-|-|
| `check` | 32,631 trials | 2 ms | 3 ms | 3 MB |
| `check --depth 3` | 1.5 million, with up to three blackouts each | 4 ms | 10 ms | 3 MB |
| `check adventures/long.txt` | 333,291, for 400 orders | 7 ms | 18 ms | 3 MB |
| `check adventures/long_unsaved.txt` | 350,644, with no flush or checkpoint | 12 ms | 30 ms | 3 MB |
| `marathon` | a million records, written and recovered | 18 ms | 25 ms | 5 MB |
| `marathon --records 50000000` | 50 million, recovered in 11 ms | 0.7 s | 1.1 s | 75 MB |

## What's proved
- Every record reads back as it was written. One that's cut short, or has one wrong byte, is refused,
  and no bytes can crash the decoder. Wider smudges are left to the 32-bit checksum, and only tested.
- Adding a record to the notebook keeps the records that were there, even if it's torn.
- A page is never written until the notebook in storage reaches the LSN that's stamped on that page.
  That the stamp is its latest change's is only tested. Where the checker repeats a run's writes, the
  rule is checked on every call.
- A step only announces a commit after drafting the spell's commit record, and writing the notebook
  as far as that record's LSN.
- A step that lifts gold or goblins, or puts them down, makes and loses none. That a spell puts down
  all that it lifted is only tested.

None of that covers the marathon's faster copy of the wizard, or its volumes.

## What's only tested
Recovery as a whole isn't proved. That committed spells survive, that others leave no trace, and that
interruptions make no difference are tested by the checker, and by random adventures with repeated
blackouts. Those also test the locks, by comparing interleaved spells with the model's one at a time.
The checker is itself tested on recoveries with planted faults, and against a plain one that runs
every trial separately. The marathon's relay is compared with the wizard record by record, and so is
recovery from its volumes. The scripts in test/ hold the built program to the sizes and times in
SPEC.md, and to the answers that it gave on a heavy load before it was tuned.

At run time, it's checked that each record is appended at the position that its LSN gives, and that
it has the right checksum before it's used. That's checked at every read of the last record or of a
volume. Any other record is checked once, as the next is written, and can't change after that.
