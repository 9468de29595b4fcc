// What each spell does when it happens all at once, with no notebook, cache or locks.
//
// This is what the checker judges recovery by. It's written from the game's rules, and mustn't use
// the spells' steps, or one slip could change both.
import ./dungeon { Dungeon }
import ./events { Event, Watcher }
import ./spells { Spell }

// Hears which spells are announced as committed, and works out the dungeon that they promise.
pub type Witness { pub readonly promised: Dungeon }

pub fn Witness.new() -> Witness { Witness { promised: Dungeon.at_start() } }

pub fn Witness.hear(edit self, committed: Spell) {
  if not cast(edit @promised, committed) { panic("{committed} committed against the rules") }
}

pub Witness is Watcher {
  fn see(edit self, event: Event) {
    if event is :committed(_, spell) { @hear(spell) }
  }
}

// Returns none if the rules don't allow the spell.
pub fn after(before: Dungeon, spell: Spell) -> Dungeon? {
  var dungeon = before
  if cast(edit dungeon, spell) { dungeon } else { none }
}

// Returns false, and changes nothing, if the rules don't allow the spell.
pub fn cast(edit dungeon: Dungeon, spell: Spell) -> Bool {
  match spell {
    :walk(door) => {
      if dungeon.at(door.from, :wizard) == 0 or dungeon.cell(door.near_side()) == 0 { return false }
      dungeon.at(door.from, :wizard) = 0
      dungeon.at(door.to, :wizard) = 1
      dungeon.at(door.to, :seen) = 1
    }
    :loot(room) => {
      if dungeon.at(room, :goblins) > 0 or dungeon.at(room, :gold) == 0 { return false }
      dungeon.at(:purse, :gold) += dungeon.at(room, :gold)
      dungeon.at(room, :gold) = 0
    }
    :drop(room, amount) => {
      if dungeon.at(:purse, :gold) < amount { return false }
      dungeon.at(:purse, :gold) -= amount
      dungeon.at(room, :gold) += amount
    }
    :open(door) => {
      if dungeon.cell(door.near_side()) > 0 or dungeon.at(door.from, :goblins) > 0 { return false }
      dungeon.cell(door.near_side()) = 1
      dungeon.cell(door.far_side()) = 1
    }
    :shut(door) => {
      is_held = dungeon.at(door.from, :goblins) > 0 or dungeon.at(door.to, :goblins) > 0
      if dungeon.cell(door.near_side()) == 0 or is_held { return false }
      dungeon.cell(door.near_side()) = 0
      dungeon.cell(door.far_side()) = 0
    }
    :shoo(door) => {
      if dungeon.cell(door.near_side()) == 0 or dungeon.at(door.from, :goblins) == 0 {
        return false
      }

      dungeon.at(door.to, :goblins) += dungeon.at(door.from, :goblins)
      dungeon.at(door.from, :goblins) = 0
      snatched = dungeon.at(door.from, :gold) / 2
      dungeon.at(door.from, :gold) -= snatched
      dungeon.at(door.to, :gold) += snatched
    }
  }

  true
}
