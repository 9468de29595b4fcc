// What a spell's steps do if no other spell comes between them, and proofs that they do no harm.
import ./dungeon { Cell, Dungeon }
import ./model
import ./spells { Hold, Spell, Step }

pub spec data Midway { dungeon: Dungeon, carried: u32 }

// Takes the first `count` steps. It's none if one of them fizzles.
pub spec fn after_steps(start: Dungeon, steps: [Step], count: Int) -> Midway? {
  decreases count

  if count <= 0 { return Midway { dungeon: start, carried: 0 } }
  step = try steps.get(count - 1)
  before = try after_steps(start, steps, count - 1)
  hold =
    try step.action.outcome(Hold { value: before.dungeon.cell(step.cell), carried: before.carried })
  Midway { dungeon: before.dungeon.with_cell(step.cell, hold.value), carried: hold.carried }
}

pub spec fn after_spell(start: Dungeon, spell: Spell) -> Midway? {
  after_steps(start, spell.steps(), spell.steps().size)
}

pub spec fn is_on_map(spell: Spell) -> Bool {
  match spell {
    :walk(door) | :open(door) | :shut(door) | :shoo(door) => door.is_on_map()
    :loot(_) | :drop(_, _) => true
  }
}

// A spell puts down all that it lifted.
pub proof fn ends_empty_handed(start: Dungeon, spell: Spell) {
  claim if after_spell(start, spell) is some(end) { end.carried == 0 }
}

// No spell makes or loses gold or goblins, or leaves a door open from one side only.
pub proof fn does_no_harm(start: Dungeon, spell: Spell) {
  require start.is_intact(), is_on_map(spell)
  claim if after_spell(start, spell) is some(end) { end.dungeon.is_intact() }

  if after_spell(start, spell) is some(end) {
    prove end.dungeon.sum_of(:gold) == 150 by {
      unfold after_steps(start, spell.steps(), spell.steps().size) 7
    }

    prove end.dungeon.sum_of(:goblins) == 9

    prove end.dungeon.sum_of(:wizard) == 1

    prove end.dungeon.has_whole_doors()
  }
}

// The steps fizzle when the model refuses the spell, and otherwise do just what it does.
pub proof fn follows_the_model(start: Dungeon, spell: Spell) {
  require start.is_intact(), is_on_map(spell), spell != :loot(:purse)
  require if spell is :walk(door) { start.at(door.from, :wizard) == 1 }
  claim after_spell(start, spell)?.dungeon == model.after(start, spell)

  match spell {
    :walk(door) => dungeon.two_places_fit(start, door.from, door.to, :wizard)
    :loot(room) => dungeon.two_places_fit(start, room, :purse, :gold)
    :shoo(door) => dungeon.two_places_fit(start, door.from, door.to, :gold)
    else => {}
  }

  prove (after_spell(start, spell) is none) == (model.after(start, spell) is none) by {
    unfold after_steps(start, spell.steps(), spell.steps().size) 7
  }

  if after_spell(start, spell) is some(end) and model.after(start, spell) is some(modeled) {
    dungeon.same_cells(end.dungeon, modeled)
  }
}

pub spec fn has_touched(steps: [Step], count: Int, cell: Cell) -> Bool {
  any index in 0..steps.size { index < count and steps[index].cell == cell }
}

pub proof fn leaves_other_cells(start: Dungeon, steps: [Step], count: Int) {
  decreases count
  claim if after_steps(start, steps, count) is some(midway) {
    every cell: Cell {
      has_touched(steps, count, cell) or midway.dungeon.cell(cell) == start.cell(cell)
    }
  }

  if count > 0 { leaves_other_cells(start, steps, count - 1) }
}

// Steps go the same way in two dungeons that agree on the cells which they touch.
pub proof fn ignores_other_cells(a: Dungeon, b: Dungeon, steps: [Step], count: Int) {
  require every index in 0..steps.size {
    index >= count or a.cell(steps[index].cell) == b.cell(steps[index].cell)
  }

  decreases count
  claim if after_steps(a, steps, count) is some(in_a) {
    after_steps(b, steps, count) is some(in_b)
      and in_b.carried == in_a.carried
      and every cell: Cell {
        if a.cell(cell) == b.cell(cell) { in_a.dungeon.cell(cell) == in_b.dungeon.cell(cell) }
      }
  }

  if count > 0 { ignores_other_cells(a, b, steps, count - 1) }
}
