// What each spell does when it happens all at once, with no notebook, cache or locks.
//
// This is what the checker judges recovery by. It's written from the game's rules, and mustn't use
// the spells' steps, or one slip could change both.
import ./dungeon { Dungeon }
import ./events { Event, Watcher }
import ./spells { Spell }

// Hears which spells are announced as committed, and works out the dungeon that they promise.
pub type Witness { pub readonly promised: Dungeon }

pub fn Witness.new() -> Witness { Witness { promised: Dungeon.at_start() } }

pub fn Witness.hear(edit self, committed: Spell) {
  @promised = after(@promised, committed) else panic("{committed} committed against the rules")
}

pub Witness is Watcher {
  fn see(edit self, event: Event) {
    if event is :committed(_, spell) { @hear(spell) }
  }
}

// Returns none if the rules don't allow the spell.
pub fn after(before: Dungeon, spell: Spell) -> Dungeon? {
  var dungeon = before
  match spell {
    :walk(door) => {
      if before.at(door.from, :wizard) == 0 or before.cell(door.near_side()) == 0 { return none }
      dungeon.at(door.from, :wizard) = 0
      dungeon.at(door.to, :wizard) = 1
      dungeon.at(door.to, :seen) = 1
    }
    :loot(room) => {
      if before.at(room, :goblins) > 0 or before.at(room, :gold) == 0 { return none }
      dungeon.at(room, :gold) = 0
      dungeon.at(:purse, :gold) += before.at(room, :gold)
    }
    :drop(room, amount) => {
      if before.at(:purse, :gold) < amount { return none }
      dungeon.at(:purse, :gold) -= amount
      dungeon.at(room, :gold) += amount
    }
    :open(door) => {
      if before.cell(door.near_side()) > 0 or before.at(door.from, :goblins) > 0 { return none }
      dungeon.cell(door.near_side()) = 1
      dungeon.cell(door.far_side()) = 1
    }
    :shut(door) => {
      is_held = before.at(door.from, :goblins) > 0 or before.at(door.to, :goblins) > 0
      if before.cell(door.near_side()) == 0 or is_held { return none }
      dungeon.cell(door.near_side()) = 0
      dungeon.cell(door.far_side()) = 0
    }
    :shoo(door) => {
      if before.cell(door.near_side()) == 0 or before.at(door.from, :goblins) == 0 { return none }
      dungeon.at(door.from, :goblins) = 0
      dungeon.at(door.to, :goblins) += before.at(door.from, :goblins)
      snatched = before.at(door.from, :gold) / 2
      dungeon.at(door.from, :gold) -= snatched
      dungeon.at(door.to, :gold) += snatched
    }
  }

  dungeon
}
