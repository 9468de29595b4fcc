import ./dungeon { Direction, Dungeon, doorway }
import ./model

// Fails with a Hitch if the spell fizzles.
fn take_steps(before: Dungeon, spell: Spell) -> Dungeon {
  var dungeon = before, carried = u32(0)
  for Step { cell, action } in spell.steps() {
    hold = action.perform(Hold { value: dungeon.cell(cell), carried })
    dungeon.cell(cell) = hold.value
    carried = hold.carried
  }

  expect carried == 0
  dungeon
}

// Why the rules refuse a spell, worked out without its steps. A door comes before goblins, and
// goblins before gold.
fn true_reason(dungeon: Dungeon, spell: Spell) -> Hitch? {
  match spell {
    :walk(door) | :shut(door) | :shoo(door) if dungeon.cell(door.near_side()) == 0 => :door_shut
    :open(door) if dungeon.cell(door.near_side()) > 0 => :door_open
    :open(door) | :shut(door) if dungeon.at(door.from, :goblins) > 0 => :guarded
    :shut(door) if dungeon.at(door.to, :goblins) > 0 => :guarded
    :shoo(door) if dungeon.at(door.from, :goblins) == 0 => :no_goblins
    :loot(room) if dungeon.at(room, :goblins) > 0 => :guarded
    :loot(room) if dungeon.at(room, :gold) == 0 => :no_gold
    :drop(_, amount) if dungeon.at(:purse, :gold) < amount => :too_poor
    else => none
  }
}

test "each spell's steps add up to what the model says, in every small world" {
  door = try doorway(:well, each(Direction.north, Direction.east))
  for bits in 0..1 << 6 {
    var dungeon = Dungeon.at_start()
    dungeon.at(:gate, :wizard) = 0
    dungeon.at(:well, :wizard) = 1
    dungeon.cell(door.near_side()) = u32(bits & 1)
    dungeon.cell(door.far_side()) = u32(bits & 1)
    dungeon.at(door.from, :goblins) = u32(bits & 2)
    dungeon.at(door.to, :goblins) = u32(bits & 4)
    dungeon.at(door.from, :gold) = [u32(0), 1, 2, 7][(bits >> 3) & 3]
    dungeon.at(:purse, :gold) = u32(bits & 32)
    for spell in [
      Spell.walk(door),
      :loot(:well),
      :drop(:well, 1),
      :drop(:well, 32),
      :drop(:well, 33),
      :open(door),
      :shut(door),
      :shoo(door),
    ] {
      var modeled = copy dungeon
      is_allowed = model.cast(edit modeled, spell)
      var reason: Hitch? = none
      after = take_steps(dungeon, spell) catch hitch {
        reason = hitch
        dungeon
      }

      expect (reason is none) == is_allowed and after == modeled
      expect reason == true_reason(dungeon, spell)
    }
  }
}

test "shooed goblins snatch half of the gold, rounded down" {
  var dungeon = Dungeon.at_start()
  dungeon.at(:well, :gold) = 9
  after = take_steps(dungeon, :shoo(try doorway(:well, :north)))
  expect (after.at(:well, :gold), after.at(:hall, :gold)) == (5, 14)
  expect (after.at(:well, :goblins), after.at(:hall, :goblins)) == (0, 1)
}
