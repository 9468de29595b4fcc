// Writes nearly all of a marathon's notebook, a leg at a time, on up to four cores.
//
// Only the sprint has to be run in order. While it runs one leg, other cores roll the dice for the
// next, and bind and witness the one before.
import parallel
import random
import ./dice { Roll }
import ./dungeon { Dungeon }
import ./mind { first_spell }
import ./model { Witness }
import ./playbook
import ./sprint { Rest, most_records_in_order }
import ./storage { Storage }
import ./volume { Cells, Jotting, Start, Volume, cell_at, cell_count }

// Where the wizard takes over. No spell is under way, and no page has been written.
pub data Handover { storage: Storage, next: Start, rng: random.Rng, witness: Witness }

// How many rolls are made for each leg. A leg ends at its last rest, and leaves the rolls after
// that to the next. If it finds no rest it leaves them all, so the legs grow until one does.
pub type Pace = Size where it > 0

// There's a rest about once in 900 rolls, and a record takes about two.
pub fn pace_for(record_count: Int) -> Pace { (record_count / 4).clamp(1 << 10, 1 << 18) }

// Writes up to the last rest within `max_records`.
pub fn run(max_records: Int, seed: Int, pace: Pace) -> Handover {
  var storage = Storage.new(), witness = Witness.new()
  var next = Start { lsn: 1, spell: first_spell, cells: to_cells(Dungeon.at_start()) }
  var rolls = List<Roll>(), fresh_rolls = List.filled(pace, Roll(0))

  // These seldom need more room than this, and growing them would slow a short marathon.
  rolls.reserve(pace + pace / 8)
  var jottings = List.filled(pace + pace / 8, Jotting(0))
  var earlier_jottings = List.filled(jottings.size, Jotting(0))

  // `rngs` has the generator as it was before each leg's fresh rolls, for the handover.
  var rng = random.new(seed), rngs: List<random.Rng> = [rng]
  dice.roll_ahead(edit rng, edit fresh_rolls)
  var rest = Rest { cells: next.cells }, roll_count = 0, is_going = true
  loop {
    cells = rest.cells
    earlier = earlier_jottings[..rest.record_count]
    rolls.remove_range(0, rest.roll_count)
    rolls.extend(fresh_rolls)
    records_left = max_records - storage.record_count() - earlier.size
    room = min(records_left, rolls.size)
    jottings.grow_to(room + most_records_in_order, 0)
    rngs.push(rng)
    ((reached, made_count), (_, (bound, _))) = parallel.both_complete(
      () => if is_going {
        sprint.run(cells, rolls, room, edit jottings)
      } else {
        (Rest { cells }, 0)
      },
      () => parallel.both_complete(
        () => if is_going { dice.roll_ahead(edit rng, edit fresh_rolls) },
        () => parallel.both_complete(
          () => Volume.bind(next, earlier),
          () => hear_commits(edit witness, earlier),
        ),
      ),
    )

    next = Start {
      lsn: u32(next.lsn + bound.record_count),
      spell: u32(next.spell + bound.spell_count),
      cells,
    }

    storage.shelve(bound)
    if not is_going { break }

    rest = reached
    roll_count += reached.roll_count
    is_going = made_count <= records_left
    swap(edit jottings, edit earlier_jottings)
  }

  rng = rngs[roll_count / pace]
  for _ in 0..roll_count % pace { _ = rng.next() }
  Handover { storage, next, rng, witness }
}

fn hear_commits(edit witness: Witness, jottings: [Jotting]) {
  // Picking them out first saves a mispredicted branch for each.
  var commits = [Jotting(0); 1024]
  for part in jottings.chunks(commits.size) {
    var count = 0
    for jotting in part {
      commits[count] = jotting
      count += Int(volume.is_commit(jotting))
    }

    for commit in commits[..count] { witness.hear(playbook.committed_spell(commit)) }
  }
}

fn to_cells(dungeon: Dungeon) -> Cells {
  var cells: Cells = [0; cell_count]
  for index in 0..cell_count { cells[index] = u8(dungeon.cell(cell_at(index))) }
  cells
}
