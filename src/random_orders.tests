// Orders of every kind, for tests that make up adventures.
import random
import ./adventure { Adventure }
import ./dungeon { Direction, Place }
import ./orders { Order, Which, Wish }

pub fn any_order(edit rng: random.Rng, adventure: Adventure) -> Order {
  direction = Direction.all[rng.below(4)]
  wishes = [
    Wish.loot,
    :drop(u32(rng.below(8))),
    :open(direction),
    :shut(direction),
    :shoo(direction),
  ]
  wish = wishes[rng.below(wishes.size)]
  ids = adventure.wizard?.castings.map(casting => casting.id) else []
  which = if rng.choice(ids) is some(id) { Which.numbered(id) } else { :all }
  remembered = adventure.wizard?.mind.cache.frames.map(frame => frame.place) else []
  match rng.below(22) {
    0..=2 => :go(direction)
    3..=4 => :cast(wish)
    5..=8 => :begin(wish)
    9..=11 => :step(which)
    12..=15 => :step(:all)
    16 => :finish(which)
    17 => :cancel(which)
    18 => :flush(none)
    19 => :flush(rng.choice(remembered))
    20 => :flush(rng.choice(Place.all))
    else => :checkpoint
  }
}
