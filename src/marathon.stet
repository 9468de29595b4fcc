// A very long adventure with no checkpoint, so that recovery has to read the whole notebook.
import random
import ./adventure { Adventure }
import ./cache { Capacity }
import ./dice { random_order }
import ./dungeon { Direction, Dungeon }
import ./events { Watcher }
import ./model { Witness }
import ./orders { Order, Refusal, Wish }
import ./record { record_size }
import ./storage { Blackout, Fuse }

// This leaves room below the largest LSN for what recovery writes.
pub type RecordCount = Int where 1 <= it <= 4_000_000_000

// Casts random spells until storage has at least that many records, and then blacks out at the next
// write. Returns the wizard out cold, and the dungeon that he ought to recover.
pub fn run(record_count: RecordCount, capacity: Capacity, seed: Int) -> (Adventure, Dungeon) {
  var rng = random.new(seed), adventure = Adventure.new(capacity), witness = Witness.new()
  with Watcher = edit witness {
    while adventure.wizard is some(wizard) {
      order = random_order(edit rng, wizard.castings.size)
      if adventure.storage.record_count() >= record_count {
        adventure.storage.fuse = Fuse { writes_left: 0, tear: :cut(record_size / 2) }
      }

      // Many orders are aimed at walls, and the last one ends in the blackout.
      adventure.obey(order) catch Refusal(_) | Blackout(_) {}
    }
  }

  (adventure, witness.promised)
}

test "a marathon of any length recovers to what was promised" (
  length: u8,
  capacity: Capacity,
  seed: Int,
) {
  record_count = 4 * Int(length) + 1
  (out_cold, promised) = run(record_count, capacity, seed)
  expect out_cold.storage.record_count() >= record_count

  var adventure = out_cold
  adventure.wake()
  expect adventure.dungeon() == promised
}
