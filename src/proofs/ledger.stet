// What follows from the rules for adding a record.
part of ledger

spec fn settle_cells(log: [Entry], count: Int) -> Dungeon {
  require count <= place_count * slot_count
  decreases count
  claim every cell: Cell {
    is_done = Int(cell.place) * slot_count + Int(cell.slot) < count
    result.cell(cell)
      == if is_done and loan(log, cell) is some(held) {
        held.before
      } else {
        replay(log).cell(cell)
      }
  }

  if count <= 0 { return replay(log) }
  cell = Cell {
    place: Place.all[(count - 1) / slot_count],
    slot: Slot.all[(count - 1) % slot_count],
  }

  before = settle_cells(log, count - 1)
  if loan(log, cell) is some(held) { before.with_cell(cell, held.before) } else { before }
}

pub proof fn beginnings_are_lawful(log: [Entry], count: Int) {
  require is_lawful(log), 0 <= count <= log.size
  decreases log.size
  claim is_lawful(log[..count])
  claim if count < log.size { allows(log[..count], log[count]) }

  if count < log.size {
    earlier = log[..log.size - 1]
    beginnings_are_lawful(earlier, count)
  }
}

pub proof fn links_hold(log: [Entry]) {
  require is_lawful(log)
  decreases log.size
  claim every spell: SpellId { is_linked(log, spell) }
  claim every cell: Cell { is_accounted_for(log, cell) }

  if log.size > 0 {
    earlier = log[..log.size - 1]
    links_hold(earlier)
  }
}

// Only a commit changes what's settled.
pub proof fn stays_settled(log: [Entry], count: Int) {
  require is_lawful(log), 0 <= count <= log.size, has_no_commit(log, count)
  decreases log.size
  claim settled(log) == settled(log[..count])

  if count < log.size {
    earlier = log[..log.size - 1]
    stays_settled(earlier, count)
    links_hold(earlier)
    prove every cell: Cell { settled(log).cell(cell) == settled(earlier).cell(cell) } by {
      if log[log.size - 1] is :compensation(undo) {
        prove stands_at(earlier, undo.spell, standing(earlier, undo.spell).size - 1)
      }
    }

    same_cells(settled(log), settled(earlier))
  }
}

// With no spell unfinished, the pages hold just what's settled.
pub proof fn all_is_settled(log: [Entry]) {
  require is_lawful(log), every spell: SpellId { latest(log, spell) == 0 }
  claim every cell: Cell { loan(log, cell) is none }
  claim settled(log) == replay(log)

  links_hold(log)

  same_cells(settled(log), replay(log))
}

proof fn standing_is_in_order(log: [Entry], spell: SpellId) {
  decreases log.size
  claim every later, lsn in standing(log, spell) {
    0 < lsn <= log.size
      and author(log[lsn - 1]) == spell
      and every earlier in 0..later { standing(log, spell)[earlier] < lsn }
  }

  if log.size > 0 { standing_is_in_order(log[..log.size - 1], spell) }
}

proof fn undone_never_stands(log: [Entry], index: Int, spell: SpellId) {
  require is_lawful(log), 0 <= index < log.size
  decreases log.size
  claim if log[index] is :compensation(undo) {
    undo.undone <= index and every lsn in standing(log, spell) { lsn != undo.undone }
  }

  earlier = log[..log.size - 1]
  if index < earlier.size {
    undone_never_stands(earlier, index, spell)
  } else if log[index] is :compensation(undo) {
    standing_is_in_order(earlier, spell)
  }
}

pub proof fn latest_is_own(log: [Entry], spell: SpellId) {
  decreases log.size
  claim if latest(log, spell) > 0 { author(log[latest(log, spell) - 1]) == spell }

  if log.size > 0 { latest_is_own(log[..log.size - 1], spell) }
}
