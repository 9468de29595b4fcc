// Why each thing that the wizard does keeps his spells isolated.
part of wizard

spec fn Wizard.is_ready(self, index: Int, step: Step) -> Bool {
  @castings.get(index) is some(casting)
    and casting.next_step() == step
    and @holder(step.cell) == casting.id
}

spec fn Wizard.has_released(self, before: Wizard, index: Int) -> Bool {
  casting = before.castings.get(index) else return false
  @castings == before.castings.without(index) and every cell: Cell {
    is_freed =
      before.holder(cell) == casting.id and has_touched(casting.steps, casting.steps.size, cell)
    @holder(cell) == if is_freed { none } else { before.holder(cell) }
  }
}

// Nothing that this spell has locked has changed.
spec fn Wizard.spares(self, before: Wizard, log: [Entry], later: [Entry], id: SpellId) -> Bool {
  ledger.is_untouched(log, later, id) and every cell: Cell {
    (@holder(cell) == id) == (before.holder(cell) == id)
      and (if before.holder(cell) == id {
        replay(later).cell(cell) == replay(log).cell(cell)
          and settled(later).cell(cell) == settled(log).cell(cell)
      })
  }
}

proof fn bystander_is_unaffected(
  before: Wizard,
  after: Wizard,
  log: [Entry],
  later: [Entry],
  casting: Casting,
) {
  require before.is_as_if_alone(casting, log), after.spares(before, log, later, casting.id)
  claim after.is_as_if_alone(casting, later)

  alone.ignores_other_cells(settled(log), settled(later), casting.steps, casting.done)
}

proof fn begins_isolated(wizard: Wizard, storage: Storage) {
  require wizard.mind.is_sound(storage),
    wizard.mind.under_way.is_empty(),
    wizard.castings.is_empty()
  require every cell: Cell { wizard.holder(cell) is none }
  claim wizard.is_isolated(wizard.mind.log(storage))

  ledger.all_is_settled(wizard.mind.log(storage))
}

// Reading, flushing and taking a checkpoint make no difference to a spell.
proof fn stays_isolated(before: Wizard, after: Wizard, log: [Entry], later: [Entry]) {
  require before.is_isolated(log), is_as_it_was(log, later)
  require after.castings == before.castings,
    after.locks == before.locks,
    after.mind.next_spell == before.mind.next_spell
  claim after.is_isolated(later)

  prove every casting in after.castings { after.is_as_if_alone(casting, later) } by {
    bystander_is_unaffected(before, after, log, later, casting)
  }
}

proof fn beginning_isolates(
  before: Wizard,
  after: Wizard,
  log: [Entry],
  spell: Spell,
  entry: Entry,
) {
  spec id = before.mind.next_spell

  require before.is_isolated(log), is_on_map(spell), entry is :begin(begun, _, _) and begun == id
  require after.castings == before.castings + [Casting { id, spell, steps: spell.steps() }]
  require after.locks == before.locks, after.mind.next_spell == id + 1

  claim after.is_isolated(log + [entry])

  later = log + [entry]
  prove every casting in before.castings { after.is_as_if_alone(casting, later) } by {
    bystander_is_unaffected(before, after, log, later, casting)
  }
}

proof fn locking_isolates(before: Wizard, after: Wizard, log: [Entry], index: Int, cell: Cell) {
  require before.is_isolated(log), 0 <= index < before.castings.size

  spec casting = before.castings[index]

  require casting.next_step()?.cell == cell, (before.holder(cell) else casting.id) == casting.id
  require after.castings == before.castings, after.mind.next_spell == before.mind.next_spell
  require every other: Cell {
    after.holder(other) == if other == cell { casting.id } else { before.holder(other) }
  }

  claim after.is_isolated(log)

  alone.leaves_other_cells(settled(log), casting.steps, casting.done)
  prove after.has_own_spells(log) and after.has_own_locks(log)
}

proof fn stepping_isolates(
  before: Wizard,
  after: Wizard,
  log: [Entry],
  later: [Entry],
  index: Int,
  step: Step,
  hold: Hold,
) {
  require before.is_isolated(log), before.is_ready(index, step)

  spec casting = before.castings[index]

  require step.action.outcome(Hold { value: replay(log).cell(step.cell), carried: casting.carried })
    == hold
  require only_changed(log, later, casting.id, step.cell, hold.value),
    settled(later) == settled(log)
  require after.castings == before.castings.with_item_at(index, Casting {
    ..casting,
    carried: hold.carried,
    done: casting.done + 1,
  })

  require after.locks == before.locks, after.mind.next_spell == before.mind.next_spell

  claim after.is_isolated(later)

  prove after.is_as_if_alone(after.castings[index], later)
  prove after.has_own_spells(later) and after.has_own_locks(later)
  prove every at, other in after.castings { after.is_as_if_alone(other, later) } by {
    if at != index { bystander_is_unaffected(before, after, log, later, other) }
  }
}

// A spell is over, and has changed no cell but those that it had locked.
proof fn leaving_isolates(before: Wizard, after: Wizard, log: [Entry], later: [Entry], index: Int) {
  require before.is_isolated(log),
    after.has_released(before, index),
    after.mind.next_spell == before.mind.next_spell

  spec id = before.castings[index].id

  require latest(later, id) == 0,
    every other: SpellId { other == id or ledger.is_untouched(log, later, other) }
  require every cell: Cell {
    if before.holder(cell) == id {
      loan(later, cell) is none
    } else {
      loan(later, cell) == loan(log, cell) and replay(later).cell(cell) == replay(log).cell(cell)
    }
  }

  claim after.is_isolated(later)

  prove every at, other in after.castings { after.is_as_if_alone(other, later) } by {
    prove other == before.castings[if at < index { at } else { at + 1 }]
    bystander_is_unaffected(before, after, log, later, other)
  }
}

proof fn undoing_isolates(before: Wizard, after: Wizard, log: [Entry], later: [Entry], index: Int) {
  require before.is_isolated(log),
    after.has_released(before, index),
    after.mind.next_spell == before.mind.next_spell

  spec id = before.castings[index].id

  require only_undid(log, later, [id]), latest(later, id) == 0
  require ledger.is_linked(later, id), every cell: Cell { ledger.is_accounted_for(later, cell) }

  claim after.is_isolated(later)

  leaving_isolates(before, after, log, later, index)
}

proof fn committing_isolates(before: Wizard, after: Wizard, log: [Entry], index: Int) {
  require before.is_isolated(log),
    after.has_released(before, index),
    after.mind.next_spell == before.mind.next_spell

  spec casting = before.castings[index]
  spec later = log + [Entry.commit(casting.id)]

  require casting.next_step() is none, settled(log).is_intact()

  claim after.is_isolated(later) and settled(later).is_intact()
  claim after_spell(settled(log), casting.spell)?.dungeon == settled(later)

  prove before.is_as_if_alone(casting, log)

  leaving_isolates(before, after, log, later, index)
  alone.leaves_other_cells(settled(log), casting.steps, casting.done)
  alone.does_no_harm(settled(log), casting.spell)
  if after_steps(settled(log), casting.steps, casting.done) is some(end) {
    dungeon.same_cells(end.dungeon, settled(later))
  }
}

pub proof fn idle_wizard_sees_promise(wizard: Wizard, storage: Storage) {
  require wizard.is_sound(storage), wizard.castings.is_empty()
  claim wizard.mind.peek(storage) == storage.promised()

  mind.nothing_is_left(wizard.mind, storage)
}
