// Writes nearly all of a marathon's notebook, a leg at a time, on up to four cores.
//
// Only the sprint has to be run in order. While it runs one leg, other cores roll the dice for the
// next, and bind and witness the one before.
import parallel
import random
import ./dice { Roll }
import ./dungeon { Dungeon }
import ./mind { first_spell }
import ./model { Witness }
import ./playbook
import ./sprint { Rest, most_records_in_order }
import ./storage { Storage }
import ./volume { Cells, Jotting, Start, Volume, cell_at, cell_count }

// Where the wizard takes over. No spell is under way, and no page has been written.
pub data Handover { storage: Storage, next: Start, rng: random.Rng, witness: Witness }

// A leg uses about `fresh` rolls. It ends at its last rest, so the next leg's rolls begin with the
// last `overlap` of its own.
pub data Pace { fresh: Size, overlap: Size } where 0 < overlap <= fresh

// There's a rest about once in 900 rolls, and a record takes about two.
pub fn pace_for(record_count: Int) -> Pace {
  fresh = (record_count / 4).clamp(1 << 10, 1 << 18)
  Pace { fresh, overlap: min(fresh, 1 << 15) }
}

// Writes at most `max_records`. It stops early if it goes too long without a rest.
pub fn run(max_records: Int, seed: Int, pace: Pace) -> Handover {
  var storage = Storage.new(), witness = Witness.new()
  var next = Start { lsn: 1, spell: first_spell, cells: to_cells(Dungeon.at_start()) }
  var rolls = List.filled(pace.overlap + pace.fresh, Roll(0))
  var later_rolls = List.filled(rolls.size, Roll(0))
  var jottings = List.filled(rolls.size + most_records_in_order, Jotting(0))
  var earlier_jottings = List.filled(jottings.size, Jotting(0))

  // `rngs` has the generator as it was before each leg's fresh rolls, for the handover.
  var rng = random.new(seed), rngs: List<random.Rng> = [rng]
  var is_going = dice.roll_ahead(edit rng, edit rolls[pace.overlap..])
  var rest = Rest { cells: next.cells }, at: Int = pace.overlap, roll_count = 0
  loop {
    cells = rest.cells
    earlier = earlier_jottings[..rest.record_count]
    room = min(max_records - storage.record_count() - earlier.size, rolls.size)
    rngs.push(rng)
    (reached, (is_usable, (bound, _))) = parallel.both_complete(
      () => if is_going {
        sprint.run(cells, rolls[at..], room, edit jottings)
      } else {
        Rest { cells }
      },
      () => parallel.both_complete(
        () => {
          later_rolls[..pace.overlap].copy_from(rolls[pace.fresh..])
          is_going and dice.roll_ahead(edit rng, edit later_rolls[pace.overlap..])
        },
        () => parallel.both_complete(
          () => Volume.bind(next, earlier),
          () => hear_commits(edit witness, earlier),
        ),
      ),
    )

    next = Start {
      lsn: u32(next.lsn + bound.record_count),
      spell: u32(next.spell + bound.spell_count),
      cells,
    }

    storage.shelve(bound)
    if not is_going { break }

    rest = reached
    roll_count += reached.roll_count
    at += reached.roll_count - pace.fresh
    is_going = is_usable and at >= 0
    swap(edit rolls, edit later_rolls)
    swap(edit jottings, edit earlier_jottings)
  }

  rng = rngs[roll_count / pace.fresh]
  for _ in 0..roll_count % pace.fresh { _ = rng.next() }
  Handover { storage, next, rng, witness }
}

fn hear_commits(edit witness: Witness, jottings: [Jotting]) {
  // Picking them out first saves a mispredicted branch for each.
  var commits = [Jotting(0); 1024]
  for part in jottings.chunks(commits.size) {
    var count = 0
    for jotting in part {
      commits[count] = jotting
      count += Int(volume.is_commit(jotting))
    }

    for commit in commits[..count] { witness.hear(playbook.committed_spell(commit)) }
  }
}

fn to_cells(dungeon: Dungeon) -> Cells {
  var cells: Cells = [0; cell_count]
  for index in 0..cell_count { cells[index] = u8(dungeon.cell(cell_at(index))) }
  cells
}
