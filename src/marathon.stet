// A very long adventure with no checkpoint, so that recovery has to read the whole notebook.
import random
import ./adventure { Adventure }
import ./cache { Cache, Capacity }
import ./dice { random_order }
import ./dungeon { Dungeon, cell_at, place_count }
import ./events { Watcher }
import ./mind { Mind }
import ./model { Witness }
import ./notebook { Notebook }
import ./orders { Refusal }
import ./record { record_size }
import ./relay { Handover, Pace }
import ./storage { Blackout, Fuse, Storage, in_peace }
import ./volume { Start }

// This leaves room below the largest LSN for what recovery writes.
pub type RecordCount = Int where 1 <= it <= 4_000_000_000

// The wizard writes fewer than this sooner than other cores can start.
const fewest_for_relay = 2000

// Casts random spells until storage has at least that many records, and then blacks out at the next
// write. Returns the wizard out cold, and the dungeon that he ought to recover.
pub fn run(record_count: RecordCount, capacity: Capacity, seed: Int) -> (Adventure, Dungeon) {
  if capacity == place_count and record_count >= fewest_for_relay {
    return run_in_relay(record_count, seed, relay.pace_for(record_count))
  }

  run_to_blackout(Adventure.new(capacity), Witness.new(), random.new(seed), record_count)
}

// The relay stops short of the end, so the wizard always meets the blackout himself.
fn run_in_relay(record_count: RecordCount, seed: Int, pace: Pace) -> (Adventure, Dungeon) {
  var Handover { storage, next, rng, witness } = relay.run(record_count - 1, seed, pace)
  mind = in_peace(() => mind_at(next, edit storage))
  run_to_blackout(Adventure.resume(storage, mind), witness, rng, record_count)
}

// The mind that the wizard takes over with, which has every page.
fn mind_at(next: Start, edit storage: Storage) -> Mind {
  var notebook = Notebook.resume(storage), cache = Cache.new(place_count)

  // These pages will be forgotten before any is written, so their LSNs needn't be exact.
  for index, value in next.cells {
    cell = cell_at(index)
    _ = cache.fetch(edit notebook, edit storage, cell.place)
    cache.apply(cell, value, notebook.last_lsn)
  }

  Mind { notebook, cache, under_way: Map(), next_spell: next.spell }
}

fn run_to_blackout(
  take start: Adventure,
  heard: Witness,
  drawn: random.Rng,
  record_count: RecordCount,
) -> (Adventure, Dungeon) {
  var adventure = start, witness = copy heard, rng = copy drawn
  with Watcher = edit witness {
    while adventure.wizard is some(wizard) {
      order = random_order(edit rng, wizard.castings.size)
      if adventure.storage.record_count() >= record_count {
        adventure.storage.fuse = Fuse { writes_left: 0, tear: :cut(record_size / 2) }
      }

      // Many orders are aimed at walls, and the last one ends in the blackout.
      adventure.obey(order) catch Refusal(_) | Blackout(_) {}
    }
  }

  (adventure, witness.promised)
}
