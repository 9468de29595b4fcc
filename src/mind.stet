// What the wizard holds in his head, and how he makes changes that can be committed or undone.
//
// A database would call this the transaction manager. It takes no locks, so its caller has to keep
// two spells that are under way from changing the same cell.
import ./bookmark { lists_page, lists_spell }
import ./cache { Cache, Capacity, Frame }
import ./dungeon { Cell, Dungeon, Place }
import ./events { Watcher }
import ./history { effect, leaves_alone, replay }
import ./ledger {
  allows, author, is_as_it_was, is_going_forward, only_changed, latest, loan, only_undid, standing,
}
import ./notebook { Notebook }
import ./record { Change, Compensation, Entry, Lsn, Record, SpellId, SpellName }
import ./storage { Storage, is_undisturbed }

part proofs/mind

pub const first_spell: SpellId = 1

pub data Mind {
  notebook: Notebook,
  cache: Cache,
  under_way: Map<SpellId, Lsn>,  // Each unfinished spell's latest record.
  next_spell: SpellId,
}

pub spec fn Mind.log(self, storage: Storage) -> [Entry] { @notebook.log(storage) }

// He has every page's latest changes, and knows just which spells are unfinished.
pub spec fn Mind.is_sound(self, storage: Storage) -> Bool {
  @cache.is_sound(@notebook, storage)
    and @cache.is_current(@log(storage), storage, @log(storage).size)
    and lists_unfinished(@under_way, @log(storage))
}

pub spec fn lists_unfinished(under_way: Map<SpellId, Lsn>, log: [Entry]) -> Bool {
  every spell: SpellId {
    if under_way.get(spell) is some(last) {
      last > 0 and latest(log, spell) == last
    } else {
      latest(log, spell) == 0
    }
  }
}

// Starts an adventure. After that, only recovery makes a Mind.
pub fn Mind.new(storage: Storage, capacity: Capacity) -> Mind {
  require storage.notebook_size() == 0
  claim if storage.is_sound() { result.is_sound(storage) and result.log(storage) == [] }

  Mind {
    notebook: Notebook.resume(storage),
    cache: Cache.new(capacity),
    under_way: Map(),
    next_spell: first_spell,
  }
}

pub fn Mind.peek(self, storage: Storage) -> Dungeon {
  claim if @is_sound(storage) { result == replay(@log(storage)) }

  prove if @is_sound(storage) { @cache.peek(storage) == replay(@log(storage)) } by {
    pages_are_replayed(self, storage)
  }

  @cache.peek(storage)
}

pub fn Mind.begin(edit self, name: SpellName, place: Place) -> SpellId {
  claim result == old @next_spell and @next_spell == result + 1
  claim every storage: Storage {
    if (old self).is_sound(storage) and not (old @under_way).has(result) {
      @is_sound(storage)
        and @log(storage) == (old self).log(storage) + [:begin(result, name, place)]
    }
  }

  spell = @next_spell
  @next_spell += 1
  @under_way[spell] = @notebook.draft(:begin(spell, name, place))
  prove every storage: Storage {
    if (old self).is_sound(storage) and not (old @under_way).has(spell) { @is_sound(storage) }
  } by {
    noting_is_sound(old self, self, storage, :begin(spell, name, place))
  }

  spell
}

pub fn Mind.read(edit self, edit storage: Storage, cell: Cell) -> u32 {
  spec was_sound = old @is_sound(storage)
  claim if was_sound { storage.keeps_promise(old storage) }
  claim if was_sound and succeeds {
    @is_sound(storage)
      and @log(storage) == old @log(storage)
      and result == replay(@log(storage)).cell(cell)
  }

  claim if succeeds { is_undisturbed() and @cache.frame(cell.place) is not none }
  claim identical(@under_way, old @under_way) and @next_spell == old @next_spell

  page = @cache.fetch(edit @notebook, edit storage, cell.place)
  prove if was_sound { page.slots == replay(@log(storage)).pages[Int(cell.place)] } by {
    pages_are_replayed(self, storage)
  }

  page.slots[Int(cell.slot)]
}

pub fn Mind.change(edit self, edit storage: Storage, spell: SpellId, cell: Cell, after: u32) {
  spec log = old @log(storage)
  spec is_allowed = old @is_sound(storage)
    and is_going_forward(log, spell)
    and (loan(log, cell)?.spell else spell) == spell
  claim if is_allowed { storage.keeps_promise(old storage) }
  claim if is_allowed and succeeds {
    @is_sound(storage) and only_changed(log, @log(storage), spell, cell, after)
  }

  claim if succeeds { is_undisturbed() }
  claim @next_spell == old @next_spell

  before = @read(edit storage, cell)
  if before == after { return }

  @make(
    storage,
    spell,
    :change(Change { spell, previous: @latest(spell), cell, before, after }),
    cell,
    after,
  )
}

// Drafts a spell's change or compensation, and then makes it. Its page must just have been fetched.
inline fn Mind.make(
  edit self,
  storage: Storage,
  spell: SpellId,
  entry: Entry,
  cell: Cell,
  value: u32,
) {
  proved require effect(entry) == (cell, value) and author(entry) == spell
  claim @log(storage) == (old self).log(storage) + [entry] and @next_spell == old @next_spell
  claim if (old self).is_sound(storage) and allows((old self).log(storage), entry) {
    @is_sound(storage)
  }

  lsn = @notebook.draft(entry)
  @under_way[spell] = lsn
  @cache.apply(cell, value, lsn)
  prove if (old self).is_sound(storage) and allows((old self).log(storage), entry) {
    @is_sound(storage)
  } by {
    making_is_sound(old self, self, storage, entry, cell, value)
  }
}

pub fn Mind.commit(edit self, edit storage: Storage, spell: SpellId) {
  require @under_way.has(spell)

  // It drafts the commit record, and returns only once storage reaches as far as that, unless
  // that's the rule that he skips.
  claim if succeeds and old storage.skipped != :commit {
    any Notebook.draft(_, entry) returned lsn {
      entry == :commit(spell) and storage.record_count() >= lsn
    }
  }

  spec was_sound = old @is_sound(storage)
  claim if was_sound and fails { storage.keeps_promise(old storage) }
  claim if was_sound and succeeds {
    @is_sound(storage) and @log(storage) == old @log(storage) + [:commit(spell)]
  }

  claim if succeeds { is_undisturbed() }
  claim @next_spell == old @next_spell

  lsn = @notebook.draft(:commit(spell))
  prove if was_sound { @notebook.follows(storage) } by {
    drafting_is_sound(old self, @notebook, storage, :commit(spell))
  }

  proof history.pages_stay_true(old @log(storage), @log(storage))
  if storage.skipped != :commit { @notebook.force(edit storage, lsn) }
  _ = @under_way.swap_remove(spell)
}

// Undoes the spells' changes, newest first. It serves both a spell that fizzles and recovery.
pub fn Mind.roll_back(edit self, edit storage: Storage, spells: [SpellId]) {
  spec log = old @log(storage)
  spec was_sound = old @is_sound(storage) and has_no_repeats(spells)
  claim if was_sound { storage.keeps_promise(old storage) }
  claim if was_sound and succeeds {
    @is_sound(storage)
      and only_undid(log, @log(storage), spells)
      and every spell in spells { latest(@log(storage), spell) == 0 }
  }

  claim if succeeds { is_undisturbed() }
  claim @next_spell == old @next_spell

  // Each spell that has yet to end has one record in the heap, and `next` says which.
  var to_undo = Heap<Lsn>()
  spec var next = SpecMap<SpellId, Lsn>()
  for index, spell in spells {
    invariant if was_sound {
      are_due(log, next, to_undo.items()) and resumes_at(log, next)
    }

    invariant every other: SpellId { next.has(other) == spells[..index].has(other) }

    last = @latest(spell)
    prove if was_sound { can_resume(log, spell, last) } by { ledger.latest_is_own(log, spell) }
    to_undo.push(last, (a, b) => a > b)
    spec next = next.with_entry(spell, last)
  }

  while to_undo.pop((a, b) => a > b) is some(lsn) {
    invariant @next_spell == old @next_spell
    invariant if was_sound {
      @is_sound(storage)
        and storage.keeps_promise(old storage)
        and only_undid(log, @log(storage), spells)
    }

    invariant if was_sound {
      are_due(@log(storage), next, to_undo.items()) and resumes_at(@log(storage), next)
    }

    invariant if was_sound {
      every spell: SpellId {
        if next.has(spell) {
          spells.has(spell)
        } else {
          not spells.has(spell) or latest(@log(storage), spell) == 0
        }
      }
    }

    spec spell = author_at(@log(storage), lsn) else 0
    prove if was_sound { next.get(spell) == lsn }
    if @undo(edit storage, lsn) is some(earlier) {
      to_undo.push(earlier, (a, b) => a > b)
      spec next = next.with_entry(spell, earlier)
    } else {
      spec next = next.without(spell)
    }
  }
}

// Undoes one record, and returns the next that its spell has to undo.
fn Mind.undo(edit self, edit storage: Storage, undone: Lsn) -> Lsn? {
  spec log = old @log(storage)
  spec owner = author_at(log, undone) else 0
  spec was_sound = old @is_sound(storage) and can_resume(log, owner, undone)
  claim if was_sound { storage.keeps_promise(old storage) }
  claim if was_sound and succeeds {
    @is_sound(storage)
      and log.is_prefix_of(@log(storage))
      and only_undid(log, @log(storage), [owner])
  }

  claim if was_sound and succeeds {
    if result is some(next) {
      can_resume(@log(storage), owner, next)
    } else {
      latest(@log(storage), owner) == 0
    }
  }

  claim if succeeds { is_undisturbed() }
  claim @next_spell == old @next_spell

  prove if was_sound { is_next_to_undo(log, owner, undone) } by {
    resuming_follows_links(log, owner, undone)
  }

  match @notebook.read(storage, undone).entry {
    :change(Change { spell, previous, cell, before, .. }) => {
      _ = @read(edit storage, cell)
      compensation = Compensation { spell, undone, undo_next: previous, cell, restored: before }
      @make(storage, spell, :compensation(compensation), cell, before)
      previous
    }
    :compensation(compensation) => {
      Watcher.see(:already_undone(compensation))
      compensation.undo_next
    }
    :begin(spell, _, _) => {
      _ = @notebook.draft(:end(spell))
      _ = @under_way.swap_remove(spell)
      prove if was_sound { @is_sound(storage) } by {
        noting_is_sound(old self, self, storage, :end(spell))
      }

      none
    }
    else => panic("record {undone} isn't part of an unfinished spell")
  }
}

pub fn Mind.flush(edit self, edit storage: Storage, only: Place? = none) {
  spec was_sound = old @is_sound(storage)
  claim if was_sound { storage.keeps_promise(old storage) }
  claim if was_sound and succeeds { @is_sound(storage) and @log(storage) == old @log(storage) }

  @cache.flush(edit @notebook, edit storage, only)
}

// Notes which spells are under way and which pages are dirty. It writes no page and stops no spell.
pub fn Mind.checkpoint(edit self, edit storage: Storage) {
  spec log = old @log(storage)
  spec was_sound = old @is_sound(storage)
  claim if was_sound { storage.keeps_promise(old storage) }
  claim if was_sound and succeeds { @is_sound(storage) and is_as_it_was(log, @log(storage)) }
  claim identical(@under_way, old @under_way) and @next_spell == old @next_spell
  claim if succeeds { is_undisturbed() }

  start = @draft_checkpoint(storage)

  // The bookmark moves last, so it never marks a checkpoint that was cut short.
  @notebook.force(edit storage, @notebook.last_lsn)

  storage.write_bookmark(start)
  Watcher.see(:wrote(:bookmark(start)))
}

// Returns the number of its first record.
fn Mind.draft_checkpoint(edit self, storage: Storage) -> Lsn {
  spec log = (old self).log(storage)
  spec was_sound = (old self).is_sound(storage)
  claim identical(self, Mind { ..old self, notebook: @notebook })
  claim if was_sound {
    has_only_listed(log, self, storage)
      and result > storage.bound_count
      and bookmark.is_safe(result, @log(storage), storage.pages)
  }

  start = @notebook.draft(:checkpoint(@next_spell))
  proof listing_is_sound(log, old self, self, storage, :checkpoint(@next_spell))
  for spell, last in @under_way {
    invariant if was_sound {
      has_only_listed(log, self, storage) and every other: SpellId {
        _rest.has(other)
          or not @under_way.has(other)
          or lists_spell(@log(storage), log.size, @log(storage).size, other)
      }
    }

    spec before = self
    _ = @notebook.draft(:under_way(spell, last))
    proof listing_is_sound(log, before, self, storage, :under_way(spell, last))
  }

  for index, frame in @cache.frames {
    invariant if was_sound {
      has_only_listed(log, self, storage) and lists_spells(log, self, storage)
    }

    invariant if was_sound {
      every done in 0..index { lists_frame(log, self, storage, @cache.frames[done]) }
    }

    since = frame.dirty_since else continue
    spec before = self
    prove @cache.frame(frame.place) == frame
    _ = @notebook.draft(:dirty(frame.place, since))
    proof listing_is_sound(log, before, self, storage, :dirty(frame.place, since))
  }

  spec listed = self
  _ = @notebook.draft(:checkpoint_end)
  proof listing_is_sound(log, listed, self, storage, :checkpoint_end)
  prove if was_sound { bookmark.is_safe(start, @log(storage), storage.pages) } by {
    checkpoint_is_safe(log, self, storage, start)
  }

  start
}

fn Mind.latest(self, spell: SpellId) -> Lsn {
  @under_way.get(spell) else panic("spell {spell} isn't under way")
}
