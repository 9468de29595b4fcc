import random
import ./dungeon { Direction, Place, doorway }
import ./events { Watcher }
import ./model { Witness }
import ./random_orders { random_order }
import ./storage { Fuse, Tear }

fn random_fuse(edit rng: random.Rng, most_writes: Int) -> Fuse {
  tears = [Tear.nothing, :cut(rng.between(1, 31)), :smudged(rng.between(1, 31))]
  Fuse { writes_left: rng.below(most_writes), tear: tears[rng.below(3)] }
}

// These are the harms, stated without the model.
fn expect_no_harm(dungeon: Dungeon) {
  expect (dungeon.total(:gold), dungeon.total(:goblins), dungeon.total(:wizard)) == (150, 9, 1)
  for place in Place.all {
    for direction in Direction.all {
      door = doorway(place, direction) else continue
      expect dungeon.cell(door.near_side()) == dungeon.cell(door.far_side())
    }
  }
}

test "through many blackouts, the dungeon is what the committed spells made it" (
  seed: u32,
  capacity: Capacity,
) {
  var rng = random.new(seed), adventure = Adventure.new(capacity), witness = Witness.new()
  for _ in 0..8 {
    adventure.storage.fuse = random_fuse(edit rng, 80)
    while adventure.wizard is some(wizard) {
      if wizard.castings.is_empty() { expect adventure.dungeon() == witness.promised }
      order = random_order(edit rng, adventure)
      with Watcher = edit witness {
        adventure.obey(order) catch _ {}
      }
    }

    while adventure.wizard is none {
      adventure.storage.fuse = random_fuse(edit rng, 20)
      adventure.wake() catch Blackout { .. } {}
    }

    expect adventure.dungeon() == witness.promised
    expect_no_harm(adventure.dungeon())
  }
}
