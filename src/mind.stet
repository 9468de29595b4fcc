// What the wizard holds in his head, and how he makes changes that can be committed or undone.
//
// A database would call this the transaction manager. It takes no locks, so its caller has to keep
// two spells that are under way from changing the same cell.
import ./cache { Cache, Capacity }
import ./dungeon { Cell, Dungeon, Place }
import ./events { Watcher }
import ./notebook { Notebook }
import ./record { Change, Compensation, Lsn, SpellId, SpellName }
import ./storage { Storage, is_undisturbed }

pub const first_spell: SpellId = 1

pub data Mind {
  notebook: Notebook,
  cache: Cache,
  under_way: Map<SpellId, Lsn>,  // Each unfinished spell's latest record.
  next_spell: SpellId,
}

// Starts an adventure. After that, only recovery makes a Mind.
pub fn Mind.new(storage: Storage, capacity: Capacity) -> Mind {
  require storage.notebook_size() == 0

  Mind {
    notebook: Notebook.resume(storage),
    cache: Cache.new(capacity),
    under_way: Map(),
    next_spell: first_spell,
  }
}

pub fn Mind.peek(self, storage: Storage) -> Dungeon { @cache.peek(storage) }

pub fn Mind.begin(edit self, name: SpellName, place: Place) -> SpellId {
  spell = @next_spell
  @next_spell += 1
  @under_way[spell] = @notebook.draft(:begin(spell, name, place))
  spell
}

pub fn Mind.read(edit self, edit storage: Storage, cell: Cell) -> u32 {
  @cache.fetch(edit @notebook, edit storage, cell.place).slots[Int(cell.slot)]
}

pub fn Mind.change(edit self, edit storage: Storage, spell: SpellId, cell: Cell, after: u32) {
  before = @read(edit storage, cell)
  if before == after { return }

  lsn = @notebook.draft(:change(Change { spell, previous: @latest(spell), cell, before, after }))
  @under_way[spell] = lsn
  @cache.apply(cell, after, lsn)
}

pub fn Mind.commit(edit self, edit storage: Storage, spell: SpellId) {
  require @under_way.has(spell)

  // It drafts the commit record, and returns only once storage reaches as far as that.
  claim if succeeds {
    any Notebook.draft(_, entry) returned lsn {
      entry == :commit(spell) and storage.record_count() >= lsn
    }
  }

  lsn = @notebook.draft(:commit(spell))
  @notebook.force(edit storage, lsn)
  _ = @under_way.swap_remove(spell)
}

// Undoes the spells' changes, newest first. It serves both a spell that fizzles and recovery.
pub fn Mind.roll_back(edit self, edit storage: Storage, spells: [SpellId]) {
  claim if succeeds { is_undisturbed() }

  var to_undo = Heap<Lsn>()
  for spell in spells { to_undo.push(@latest(spell), (a, b) => a > b) }

  while to_undo.pop((a, b) => a > b) is some(lsn) {
    if @undo(edit storage, lsn) is some(next) { to_undo.push(next, (a, b) => a > b) }
  }
}

// Undoes one record, and returns the next that its spell has to undo.
fn Mind.undo(edit self, edit storage: Storage, undone: Lsn) -> Lsn? {
  match @notebook.read(storage, undone).entry {
    :change(Change { spell, previous, cell, before, .. }) => {
      _ = @read(edit storage, cell)
      compensation = Compensation { spell, undone, undo_next: previous, cell, restored: before }
      lsn = @notebook.draft(:compensation(compensation))
      @under_way[spell] = lsn
      @cache.apply(cell, before, lsn)
      previous
    }
    :compensation(compensation) => {
      Watcher.see(:already_undone(compensation))
      compensation.undo_next
    }
    :begin(spell, _, _) => {
      _ = @notebook.draft(:end(spell))
      _ = @under_way.swap_remove(spell)
      none
    }
    else => panic("record {undone} isn't part of an unfinished spell")
  }
}

pub fn Mind.flush(edit self, edit storage: Storage) { @cache.flush(edit @notebook, edit storage) }

// Notes which spells are under way and which pages are dirty. It writes no page and stops no spell.
pub fn Mind.checkpoint(edit self, edit storage: Storage) {
  start = @notebook.draft(:checkpoint(@next_spell))
  for spell, last in @under_way { _ = @notebook.draft(:under_way(spell, last)) }
  for frame in @cache.frames {
    if frame.dirty_since is some(since) { _ = @notebook.draft(:dirty(frame.place, since)) }
  }

  // The bookmark moves last, so it never marks a checkpoint that was cut short.
  end = @notebook.draft(:checkpoint_end)
  @notebook.force(edit storage, end)
  storage.write_bookmark(start)
  Watcher.see(:wrote(:bookmark(start)))
}

fn Mind.latest(self, spell: SpellId) -> Lsn {
  @under_way.get(spell) else panic("spell {spell} isn't under way")
}
