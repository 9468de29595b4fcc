import random
import ./dungeon { Direction, Place, doorway }
import ./events { Watcher }
import ./model { Witness }
import ./orders { Which, Wish }
import ./storage { Fuse, Tear }

fn random_order(edit rng: random.Rng, adventure: Adventure) -> Order {
  direction = Direction.all[rng.below(4)]
  wishes = [
    Wish.loot,
    :drop(u32(rng.below(8))),
    :open(direction),
    :shut(direction),
    :shoo(direction),
  ]
  wish = wishes[rng.below(wishes.size)]
  ids = adventure.wizard?.castings.map(casting => casting.id) else []
  which = if rng.choice(ids) is some(id) { Which.numbered(id) } else { :all }
  match rng.below(20) {
    0..=2 => :go(direction)
    3..=4 => :cast(wish)
    5..=8 => :begin(wish)
    9..=11 => :step(which)
    12..=15 => :step(:all)
    16 => :finish(which)
    17 => :cancel(which)
    18 => :flush
    else => :checkpoint
  }
}

fn random_fuse(edit rng: random.Rng, most_writes: Int) -> Fuse {
  tears = [Tear.nothing, :cut(rng.between(1, 31)), :smudged(rng.between(1, 31))]
  Fuse { writes_left: rng.below(most_writes), tear: tears[rng.below(3)] }
}

// These are the harms, stated without the model.
fn expect_no_harm(dungeon: Dungeon) {
  expect (dungeon.total(:gold), dungeon.total(:goblins), dungeon.total(:wizard)) == (150, 9, 1)
  for place in Place.all {
    for direction in Direction.all {
      door = doorway(place, direction) else continue
      expect dungeon.cell(door.near_side()) == dungeon.cell(door.far_side())
    }
  }
}

test "through many blackouts, the dungeon is what the committed spells made it" (
  seed: u32,
  capacity: Capacity,
) {
  var rng = random.new(seed), adventure = Adventure.new(capacity), witness = Witness.new()
  for _ in 0..8 {
    adventure.storage.fuse = random_fuse(edit rng, 80)
    while adventure.wizard is some(wizard) {
      if wizard.castings.is_empty() { expect adventure.dungeon() == witness.promised }
      order = random_order(edit rng, adventure)
      with Watcher = edit witness {
        adventure.obey(order) catch _ {}
      }
    }

    while adventure.wizard is none {
      adventure.storage.fuse = random_fuse(edit rng, 20)
      adventure.wake() catch Blackout { .. } {}
    }

    expect adventure.dungeon() == witness.promised
    expect_no_harm(adventure.dungeon())
  }
}
