// Judges what a recovery left: the dungeon, and the notebook.
import ./dungeon { Cell, Dungeon, cell_at, cell_count, cell_index }
import ./record { Entry, Lsn, SpellId, record_size }
import ./storage { Storage }

pub type Problem =
  | wrong_cell(Cell, found: u32, promised: u32)
  | unreadable(Lsn)
  | not_discarded(Lsn)   // Recovery didn't begin by trimming this torn record, and no more.
  | strayed(Lsn)         // After that, it didn't do just what it does if the record is lost.
  | wrongly_undone(Lsn)  // A change was undone twice, or belongs to a committed spell.
  | not_undone(SpellId)

pub fn compare(found: Dungeon, promised: Dungeon) -> Problem? {
  claim (result is none) == (found == promised)

  if found == promised { return none }
  cell = wrong_cells(found, promised).first() else panic("unequal dungeons differ in a cell")
  :wrong_cell(cell, found.cell(cell), promised.cell(cell))
}

// They're in the order that the game's `storage` shows them.
pub fn wrong_cells(found: Dungeon, promised: Dungeon) -> List<Cell> {
  claim every cell: Cell {
    result.has(cell) == (found.cell(cell) != promised.cell(cell))
  }

  cells = List.filled_by(cell_count, index => cell_at(index))
  prove every cell: Cell { cells[cell_index(cell)] == cell }
  cells.filter(cell => found.cell(cell) != promised.cell(cell))
}

// Reads the notebook, to see that every spell either committed with all of its changes, or ended
// after each had been undone exactly once. Undoing twice wouldn't show in the dungeon.
//
// It keeps its place, so notebooks that begin alike can share the reading of that part.
pub type Audit {
  read_count: Size = 0,
  standing: List<(Lsn, SpellId)> = [],  // The changes that are neither committed nor undone.
  unfinished: List<SpellId> = [],
  problem: Problem? = none,
}

pub fn Audit.new() -> Audit { Audit {} }

pub fn Audit.catch_up(edit self, storage: Storage) {
  while @problem is none and @read_count * record_size < storage.notebook_size() {
    @read_count += 1
    lsn = u32(@read_count)
    @problem = if storage.read_record(lsn) is some(record) {
      @note(lsn, record.entry)
    } else {
      :unreadable(lsn)
    }
  }
}

// Judges a notebook in which no spell should still be under way.
pub fn Audit.verdict(take self, storage: Storage) -> Problem? {
  var audit = self
  audit.catch_up(storage)
  if audit.problem is not none { return audit.problem }
  :not_undone(try audit.unfinished.first())
}

fn Audit.note(edit self, lsn: Lsn, entry: Entry) -> Problem? {
  match entry {
    :begin(spell, _, _) => _ = @unfinished.push_unique(spell)
    :change(change) => @standing.push((lsn, change.spell))
    :compensation(compensation) => {
      index = @standing.find_last_where(change => change.0 == compensation.undone)
        else return :wrongly_undone(compensation.undone)
      _ = @standing.swap_remove(index)
    }
    :commit(spell) => {
      @standing.retain(change => change.1 != spell)
      @finish(spell)
    }
    :end(spell) => {
      if @standing.any(change => change.1 == spell) { return :not_undone(spell) }
      @finish(spell)
    }
    :checkpoint(_) | :under_way(_, _) | :dirty(_, _) | :checkpoint_end => {}
  }

  none
}

fn Audit.finish(edit self, spell: SpellId) {
  if @unfinished.find(spell) is some(index) { _ = @unfinished.swap_remove(index) }
}
