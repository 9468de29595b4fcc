// The spells, each as a list of steps that touch one cell apiece.
//
// Between a `lift` and a `put`, what's being moved is in no page at all. That's what makes a
// blackout dangerous.
import ./dungeon { Cell, Doorway, Place }
import ./record { SpellName }

pub type Spell =
  | walk(Doorway)
  | loot(Place)
  | drop(Place, amount: u32)
  | open(Doorway)
  | shut(Doorway)
  | shoo(Doorway)

// Why a spell is rolled back.
pub table Hitch | message: Str {
  door_shut     | "the door is shut"
  door_open     | "the door is already open"
  guarded       | "goblins are in the way"
  no_goblins    | "there are no goblins to shoo"
  no_gold       | "there's no gold to take"
  too_poor      | "your purse doesn't hold that much"
  deadlock      | "it and another spell are waiting for each other, which is a deadlock"
  blocked       | "you can't stand waiting in a doorway"
  canceled      | "you let it go"
}

pub type Portion = all | half | exactly(u32)

pub type Action = need_at_least(u32, Hitch) | need_zero(Hitch) | set(u32) | lift(Portion) | put

pub data Step { cell: Cell, action: Action }

// A cell's value, and what the spell is carrying.
pub data Hold { value: u32, carried: u32 }

pub fn Action.perform(self, hold: Hold) -> Hold {
  // Only `set` can make or lose anything.
  claim if succeeds and self is not :set(_) {
    result.value + result.carried == hold.value + hold.carried
  }

  claim if succeeds { @outcome(hold) == result } else { @outcome(hold) is none }

  match self {
    :need_at_least(least, hitch) => if hold.value >= least { hold } else { fail hitch }
    :need_zero(hitch) => if hold.value == 0 { hold } else { fail hitch }
    :set(value) => Hold { ..hold, value }
    :lift(portion) => {
      amount = match portion {
        :all => hold.value
        :half => hold.value / 2
        :exactly(wanted) => wanted
      }

      Hold { value: hold.value - amount, carried: hold.carried + amount }
    }
    :put => Hold { value: hold.value + hold.carried, carried: 0 }
  }
}

// What `perform` gives, for proofs. It's none if the spell fizzles, or if a number would overflow.
pub spec fn Action.outcome(self, hold: Hold) -> Hold? {
  (value, carried) = match self {
    :need_at_least(least, _) => if hold.value >= least {
      (Int(hold.value), Int(hold.carried))
    } else {
      return none
    }
    :need_zero(_) => if hold.value == 0 { (0, Int(hold.carried)) } else { return none }
    :set(wanted) => (Int(wanted), Int(hold.carried))
    :lift(:all) => (0, Int(hold.carried) + hold.value)
    :lift(:half) => (Int(hold.value) - hold.value / 2, Int(hold.carried) + hold.value / 2)
    :lift(:exactly(amount)) => (Int(hold.value) - amount, Int(hold.carried) + amount)
    :put => (Int(hold.value) + hold.carried, 0)
  }

  if not (0 <= value < 1 << 32 and 0 <= carried < 1 << 32) { return none }
  Hold { value: u32(value), carried: u32(carried) }
}

pub fn Spell.steps(self) -> List<Step> {
  match self {
    :walk(door) => [
      step(door.near_side(), :need_at_least(1, :door_shut)),
      step(Cell { place: door.from, slot: :wizard }, :lift(:all)),
      step(Cell { place: door.to, slot: :wizard }, :put),
      step(Cell { place: door.to, slot: :seen }, :set(1)),
    ]
    :loot(room) => [
      step(goblins(room), :need_zero(:guarded)),
      step(gold(room), :need_at_least(1, :no_gold)),
      step(gold(room), :lift(:all)),
      step(gold(:purse), :put),
    ]
    :drop(room, amount) => [
      step(gold(:purse), :need_at_least(amount, :too_poor)),
      step(gold(:purse), :lift(:exactly(amount))),
      step(gold(room), :put),
    ]
    :open(door) => [
      step(door.near_side(), :need_zero(:door_open)),
      step(goblins(door.from), :need_zero(:guarded)),
      step(door.near_side(), :set(1)),
      step(door.far_side(), :set(1)),
    ]
    // Goblins on either side hold a door open, so the wizard can never be shut in with them.
    :shut(door) => [
      step(door.near_side(), :need_at_least(1, :door_shut)),
      step(goblins(door.from), :need_zero(:guarded)),
      step(goblins(door.to), :need_zero(:guarded)),
      step(door.near_side(), :set(0)),
      step(door.far_side(), :set(0)),
    ]
    :shoo(door) => [
      step(door.near_side(), :need_at_least(1, :door_shut)),
      step(goblins(door.from), :need_at_least(1, :no_goblins)),
      step(goblins(door.from), :lift(:all)),
      step(goblins(door.to), :put),
      step(gold(door.from), :lift(:half)),
      step(gold(door.to), :put),
    ]
  }
}

// The spell's name, and the room where it was begun.
pub fn Spell.label(self) -> (SpellName, Place) {
  match self {
    :walk(door) => (:walk, door.from)
    :loot(room) => (:loot, room)
    :drop(room, _) => (:drop, room)
    :open(door) => (:open, door.from)
    :shut(door) => (:shut, door.from)
    :shoo(door) => (:shoo, door.from)
  }
}

fn step(cell: Cell, action: Action) -> Step { Step { cell, action } }
fn gold(place: Place) -> Cell { Cell { place, slot: :gold } }
fn goblins(place: Place) -> Cell { Cell { place, slot: :goblins } }
