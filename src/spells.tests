import ./dungeon { Direction, Dungeon, doorway }
import ./model

// Returns none if the spell fizzles.
fn take_steps(before: Dungeon, spell: Spell) -> Dungeon? {
  var dungeon = before, carried = u32(0)
  for Step { cell, action } in spell.steps() {
    hold = action.perform(Hold { value: dungeon.cell(cell), carried }) catch _ { return none }
    dungeon.cell(cell) = hold.value
    carried = hold.carried
  }

  expect carried == 0
  dungeon
}

test "each spell's steps add up to what the model says, in every small world" {
  door = try doorway(:well, each(Direction.north, Direction.east))
  for bits in 0..1 << 6 {
    var dungeon = Dungeon.at_start()
    dungeon.at(:gate, :wizard) = 0
    dungeon.at(:well, :wizard) = 1
    dungeon.cell(door.near_side()) = u32(bits & 1)
    dungeon.cell(door.far_side()) = u32(bits & 1)
    dungeon.at(door.from, :goblins) = u32(bits & 2)
    dungeon.at(door.to, :goblins) = u32(bits & 4)
    dungeon.at(door.from, :gold) = [u32(0), 1, 2, 7][(bits >> 3) & 3]
    dungeon.at(:purse, :gold) = u32(bits & 32)
    for spell in [
      Spell.walk(door),
      :loot(:well),
      :drop(:well, 1),
      :drop(:well, 32),
      :drop(:well, 33),
      :open(door),
      :shut(door),
      :shoo(door),
    ] {
      var modeled = copy dungeon
      is_allowed = model.cast(edit modeled, spell)
      expect take_steps(dungeon, spell) == if is_allowed { modeled } else { none }
    }
  }
}

test "shooed goblins snatch half of the gold, rounded down" {
  var dungeon = Dungeon.at_start()
  dungeon.at(:well, :gold) = 9
  after = try take_steps(dungeon, :shoo(try doorway(:well, :north)))
  expect (after.at(:well, :gold), after.at(:hall, :gold)) == (5, 14)
  expect (after.at(:well, :goblins), after.at(:hall, :goblins)) == (0, 1)
}
