// What a log says about the spells: which are unfinished, and what the committed ones have left.
// This is only for proofs.
import ./dungeon { Cell, Dungeon, Place, Slot, place_count, same_cells, slot_count }
import ./history { replay }
import ./record { Entry, SpellId }

part proofs/ledger

// The numbers of an unfinished spell's first record, and of its changes that haven't been undone.
// It's empty for any other spell.
pub spec fn standing(log: [Entry], spell: SpellId) -> [Int] {
  entry = log.last() else return []
  before = standing(log[..log.size - 1], spell)
  if author(entry) != spell { return before }
  match entry {
    :begin(_, _, _) => [log.size]
    :change(_) => before + [log.size]
    :compensation(_) => before[..max(before.size - 1, 0)]
    else => []
  }
}

// The number of an unfinished spell's latest record, or 0 for any other spell.
pub spec fn latest(log: [Entry], spell: SpellId) -> Int {
  claim 0 <= result <= log.size

  entry = log.last() else return 0
  if author(entry) != spell { return latest(log[..log.size - 1], spell) }
  if entry is :commit(_) | :end(_) { 0 } else { log.size }
}

pub spec fn author(entry: Entry) -> SpellId? {
  match entry {
    :begin(spell, _, _) | :commit(spell) | :end(spell) => spell
    :change(change) => change.spell
    :compensation(compensation) => compensation.spell
    else => none
  }
}

// An unfinished spell has changed a cell. Its first change there is at `depth` among its standing
// records, and the cell held `before` until then.
pub spec data Loan { spell: SpellId, depth: Int, before: u32 }

pub spec fn loan(log: [Entry], cell: Cell) -> Loan? {
  entry = log.last() else return none
  earlier = log[..log.size - 1]
  held = loan(earlier, cell) else {
    :change(change) = entry else return none
    if change.cell != cell { return none }
    return Loan {
      spell: change.spell,
      depth: standing(earlier, change.spell).size,
      before: change.before,
    }
  }

  is_returned = match entry {
    :commit(spell) => spell == held.spell
    :compensation(undo) =>
      undo.spell == held.spell and standing(earlier, held.spell).size == held.depth + 1
    else => false
  }

  if is_returned { none } else { held }
}

// The dungeon with no trace of any unfinished spell.
pub spec fn settled(log: [Entry]) -> Dungeon {
  opaque

  claim every cell: Cell {
    result.cell(cell) == (loan(log, cell)?.before else replay(log).cell(cell))
  }

  settle_cells(log, place_count * slot_count)
}

// The rules for adding a record to a log.
pub spec fn allows(log: [Entry], entry: Entry) -> Bool {
  match entry {
    :begin(spell, _, _) => latest(log, spell) == 0
    // No spell changes a cell that another unfinished one has changed.
    :change(change) => standing(log, change.spell).last() == Int(change.previous)
      and change.before == replay(log).cell(change.cell)
      and (loan(log, change.cell)?.spell else change.spell) == change.spell
    // Only a spell's newest standing change is undone.
    :compensation(undo) => standing(log, undo.spell).last() == Int(undo.undone)
      and log.get(undo.undone - 1) is some(:change(change))
      and (undo.cell, undo.restored, undo.undo_next)
        == (change.cell, change.before, change.previous)
    :end(spell) => standing(log, spell).size == 1
    :under_way(spell, last) => last > 0 and latest(log, spell) == last
    :commit(_) | :checkpoint(_) | :dirty(_, _) | :checkpoint_end => true
  }
}

pub spec fn is_lawful(log: [Entry]) -> Bool {
  opaque

  entry = log.last() else return true
  is_lawful(log[..log.size - 1]) and allows(log[..log.size - 1], entry)
}

pub spec fn has_no_commit(log: [Entry], from: Int) -> Bool {
  every index in 0..log.size { index < from or log[index] is not :commit(_) }
}

// A spell's links lead from its latest record through its standing ones, and back to its first.
pub spec fn is_linked(log: [Entry], spell: SpellId) -> Bool {
  records = standing(log, spell)
  newest = records.last() else return latest(log, spell) == 0
  (every depth in 0..records.size { stands_at(log, spell, depth) })
    and (latest(log, spell) == newest
      or log.get(latest(log, spell) - 1) is some(:compensation(undo))
        and undo.spell == spell
        and undo.undo_next == newest)
}

pub spec fn stands_at(log: [Entry], spell: SpellId, depth: Int) -> Bool {
  records = standing(log, spell)
  lsn = records.get(depth) else return false
  match log.get(lsn - 1) {
    some(:begin(begun, _, _)) => depth == 0 and begun == spell
    some(:change(change)) => change.spell == spell
      and records.get(depth - 1) == Int(change.previous)
      and loan(log, change.cell) is some(held)
      and held.spell == spell
      and held.depth <= depth
    else => false
  }
}

// If the cell is on loan, that's for a change to it which still stands.
pub spec fn is_accounted_for(log: [Entry], cell: Cell) -> Bool {
  held = loan(log, cell) else return true
  standing(log, held.spell).get(held.depth) is some(lsn)
    and log.get(lsn - 1) is some(:change(change))
    and change.cell == cell
    and change.before == held.before
}

// No spell is unfinished.
pub spec fn is_at_rest(log: [Entry]) -> Bool {
  opaque

  every spell: SpellId { latest(log, spell) == 0 }
}

// Nothing has changed, as far as any spell or cell is concerned.
pub spec fn is_as_it_was(before: [Entry], log: [Entry]) -> Bool {
  replay(log) == replay(before)
    and (every cell: Cell { loan(log, cell) == loan(before, cell) })
    and every spell: SpellId { is_untouched(before, log, spell) }
}

// The spell has set the cell, and nothing else has happened.
pub spec fn only_changed(
  before: [Entry],
  log: [Entry],
  spell: SpellId,
  cell: Cell,
  value: u32,
) -> Bool {
  is_going_forward(log, spell)
    and (every other: SpellId { other == spell or is_untouched(before, log, other) })
    and every other: Cell {
      if other == cell {
        replay(log).cell(cell) == value and (loan(log, cell)?.spell else spell) == spell
      } else {
        replay(log).cell(other) == replay(before).cell(other)
          and loan(log, other) == loan(before, other)
      }
    }
}

// Some of these spells' changes may have been undone, and nothing else has happened.
pub spec fn only_undid(before: [Entry], log: [Entry], spells: [SpellId]) -> Bool {
  (every spell: SpellId { spells.has(spell) or is_untouched(before, log, spell) })
    and every cell: Cell {
      if loan(before, cell) is some(held) and spells.has(held.spell) {
        loan(log, cell) is none or loan(log, cell) == held
      } else {
        loan(log, cell) == loan(before, cell)
          and replay(log).cell(cell) == replay(before).cell(cell)
      }
    }
}

pub spec fn is_untouched(before: [Entry], log: [Entry], spell: SpellId) -> Bool {
  standing(log, spell) == standing(before, spell) and latest(log, spell) == latest(before, spell)
}

// It's unfinished, and its undo hasn't begun.
pub spec fn is_going_forward(log: [Entry], spell: SpellId) -> Bool {
  latest(log, spell) > 0 and standing(log, spell).last() == latest(log, spell)
}

// No change is undone twice.
pub proof fn is_undone_once(log: [Entry], first: Int, second: Int) {
  require is_lawful(log), 0 <= first < second < log.size
  claim if log[first] is :compensation(a) and log[second] is :compensation(b) {
    a.undone != b.undone
  }

  if log[second] is :compensation(undo) { undone_never_stands(log[..second], first, undo.spell) }
}
