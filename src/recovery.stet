// ARIES: how the wizard gets his mind back from storage alone.
//
// Any of its writes can be interrupted, and then it just starts again. Redo is safe to repeat
// because each page knows the last record that it has, and undo because it leaves compensations.
import parallel
import ./bookmark { lists_spell, skipped_by }
import ./cache { Cache, Capacity, applying_is_sound }
import ./dungeon { Cell, Place, Slot, place_count }
import ./events { Watcher }
import ./history { effect, is_true_to, leaves_alone, replay }
import ./ledger { latest }
import ./mind { Mind, first_spell, has_no_repeats, lists_unfinished, nothing_is_left }
import ./notebook { Notebook }
import ./record { Change, Compensation, Entry, Lsn, SpellId, Touch, no_record }
import ./storage { Storage, bound_by, is_undisturbed }
import ./volume { Skim, Volume }

part proofs/recovery, proofs/skimming

pub fn recover(edit storage: Storage, capacity: Capacity) -> Mind {
  spec was_sound = old storage.is_sound()

  // Wherever it's interrupted, storage is left fit for another attempt at the same dungeon.
  claim if was_sound { storage.keeps_promise(old storage) }

  // It ends with every committed spell, and no trace of any other.
  claim if was_sound and succeeds {
    result.is_sound(storage)
      and result.under_way.is_empty()
      and result.peek(storage) == old storage.promised()
  }

  // A blackout ends it: nothing more is written, and the caller is told. The checker relies on
  // that.
  claim before Storage.append(_, _) { is_undisturbed() }
  claim before Storage.attempt(_, _) { is_undisturbed() }
  claim if succeeds { is_undisturbed() }

  discard_torn_record(edit storage)
  var mind = repeat_history(edit storage, capacity)

  unfinished = mind.under_way.keys()
  prove if was_sound { has_no_repeats(unfinished) }
  prove if was_sound {
    every spell: SpellId {
      unfinished.has(spell) or latest(mind.log(storage), spell) == 0
    }
  }

  if storage.skipped == :undo {
    Watcher.see(:undo_skipped)
    mind.under_way.clear()
  } else {
    Watcher.see(:undo_began(unfinished.size))
    mind.roll_back(edit storage, unfinished)
  }

  Watcher.see(:undo_ended)
  prove if was_sound {
    every spell: SpellId { latest(mind.log(storage), spell) == 0 }
  }

  mind.checkpoint(edit storage)
  prove if was_sound {
    mind.under_way.is_empty() and replay(mind.log(storage)) == storage.promised()
  } by {
    nothing_is_left(mind, storage)
  }

  mind
}

// Analysis and redo: gets back the mind that the notebook describes, unfinished spells and all.
fn repeat_history(edit storage: Storage, capacity: Capacity) -> Mind {
  spec was_sound = old storage.is_sound()
  claim if was_sound { storage.keeps_promise(old storage) }
  claim if was_sound and succeeds {
    result.is_sound(storage) and result.log(storage) == old storage.log()
  }

  claim if succeeds { is_undisturbed() }

  var notebook = Notebook.resume(storage), cache = Cache.new(capacity)
  skims = if storage.volumes.is_empty() {
    []
  } else {
    parallel.map(storage.volumes, it => it.skim())
  }

  analysis = analyse(notebook, storage, skims)

  if storage.skipped == :redo {
    Watcher.see(:redo_skipped)
  } else {
    redo(analysis, skims, edit cache, edit notebook, edit storage)
  }

  Mind { notebook, cache, under_way: analysis.under_way, next_spell: analysis.next_spell }
}

fn discard_torn_record(edit storage: Storage) {
  claim if old storage.is_sound() { storage.keeps_promise(old storage) }

  torn_size = storage.torn_size()
  if torn_size == 0 { return }

  Watcher.see(:found_torn(storage.whole_record_count() + 1, torn_size))
  storage.trim_torn_record()
  Watcher.see(:wrote(:trim))
}

// What was going on at the blackout.
type Analysis {
  under_way: Map<SpellId, Lsn> = Map(),
  // Most spells end before another writes a record, so the newest is kept out of the map till then.
  newest: (SpellId, Lsn)? = none,
  // For each page, the first change that it may lack. The notebook doesn't say when a page was
  // written, so it may well have that one and more.
  dirty_since: [Lsn?; place_count] = [none; place_count],
  next_spell: SpellId = first_spell,
}

// Reads from the last whole checkpoint to the end.
fn analyse(notebook: Notebook, storage: Storage, skims: [Skim]) -> Analysis {
  spec log = storage.log()
  spec skipped = skipped_by(storage.bookmark)
  spec is_sound =
    notebook.follows(storage) and notebook.log(storage) == log and are_skims(storage.volumes, skims)

  // It finds just the unfinished spells, and every change that a page in storage lacks.
  claim if is_sound {
    lists_unfinished(result.under_way, log)
      and every place: Place { result.covers(log, place, storage.page(place).lsn) }
  }

  Watcher.see(:analysis_began(storage.bookmark, notebook.last_lsn))
  var analysis = Analysis {}

  // A volume has no checkpoint, and leaves no spell under way.
  if storage.bookmark == no_record {
    for index, volume in storage.volumes {
      invariant if is_sound {
        analysis.doubts_changes(log, 0, bound_by(storage.volumes, index))
      }

      spec (from, to) = (bound_by(storage.volumes, index), bound_by(storage.volumes, index + 1))
      prove if is_sound { is_skim(log, from, to, skims[index].touches) } by {
        skim_is_of_log(storage, index, skims[index].touches)
      }

      analysis.next_spell = u32(volume.start.spell + volume.spell_count)
      analysis.note_skim(skims[index])
    }
  }

  prove if is_sound {
    analysis.has_read(log, skipped, max(skipped, storage.bound_count))
  } by {
    reading_begins(storage, analysis)
  }

  for lsn in max(Int(storage.bookmark), storage.bound_count + 1)..notebook.last_lsn + 1 {
    // What it knows agrees with the records so far.
    invariant if is_sound { analysis.has_read(log, skipped, lsn - 1) }

    spec before = analysis
    analysis.note(u32(lsn), storage.entry(lsn))
    prove if is_sound { analysis.has_read(log, skipped, lsn) } by {
      reading_goes_on(log, skipped, lsn, before, analysis)
    }
  }

  spec read = analysis
  analysis.file_newest()
  prove if is_sound {
    lists_unfinished(analysis.under_way, log)
      and every place: Place { analysis.covers(log, place, storage.page(place).lsn) }
  } by {
    reading_ends(storage, read)
  }

  for spell, last in analysis.under_way { Watcher.see(:found_unfinished(spell, last)) }
  for place in Place.all {
    if analysis.dirty_since[Int(place)] is some(since) { Watcher.see(:found_dirty(place, since)) }
  }

  analysis
}

inline fn Analysis.note_skim(edit self, skim: Skim) {
  claim @still_doubts(old self)
    and every touch in skim.touches { @doubts(touch.cell.place, touch.lsn) }

  for touch in skim.touches { @note_dirty(touch.cell.place, touch.lsn) }
}

inline fn Analysis.note(edit self, lsn: Lsn, entry: Entry) {
  claim if (old self).can_note(entry) { @has_noted(old self, lsn, entry) }

  match entry {
    :begin(spell, _, _) => {
      @file_newest()
      @newest = (spell, lsn)
      @next_spell = spell + 1
    }
    :change(Change { spell, cell, .. }) | :compensation(Compensation { spell, cell, .. }) => {
      @note_latest(spell, lsn)
      @note_dirty(cell.place, lsn)
    }
    :commit(spell) | :end(spell) => if @newest?.0 == spell {
      @newest = none
    } else {
      @file_newest()
      _ = @under_way.swap_remove(spell)
    }

    // A later checkpoint that was cut short does no harm, since what it says was true at the time.
    :checkpoint(next_spell) => @next_spell = next_spell
    :under_way(spell, last) => @note_latest(spell, last)
    :dirty(place, since) => @note_dirty(place, since)
    :checkpoint_end => {}
  }
}

inline fn Analysis.note_latest(edit self, spell: SpellId, lsn: Lsn) {
  if @newest?.0 != spell {
    @file_newest()
    @under_way[spell] = lsn
  } else {
    @newest = (spell, lsn)
  }
}

inline fn Analysis.file_newest(edit self) {
  if @newest.take() is some((spell, lsn)) { @under_way[spell] = lsn }
}

fn Analysis.note_dirty(edit self, place: Place, lsn: Lsn) {
  edit since = @dirty_since[Int(place)]
  since = min(since else lsn, lsn)
}

// Repeats history, even for the spells that are about to be undone, so that undo finds the dungeon
// just as the notebook left it.
fn redo(
  analysis: Analysis,
  skims: [Skim],
  edit cache: Cache,
  edit notebook: Notebook,
  edit storage: Storage,
) {
  spec log = old notebook.log(storage)
  spec was_sound =
    old analysis.can_redo(cache, notebook, storage, 0) and are_skims(old storage.volumes, skims)
  claim if was_sound { storage.keeps_promise(old storage) }

  // No page is left lacking a change.
  claim if was_sound and succeeds {
    analysis.can_redo(cache, notebook, storage, log.size) and notebook.log(storage) == log
  }

  claim if succeeds { is_undisturbed() }

  start = analysis.dirty_since.filter_map(since => since).min()
  Watcher.see(:redo_began(start))
  prove every place: Place {
    if analysis.dirty_since[Int(place)] is some(since) { start is some(least) and least <= since }
  }

  first = start else return

  for index, skim in skims {
    invariant if was_sound {
      analysis.can_redo(cache, notebook, storage, bound_by(storage.volumes, index))
        and notebook.log(storage) == log
        and storage.keeps_promise(old storage)
    }

    if is_enough(skim, analysis, cache, storage) {
      Watcher.see(:overtaken(skim.overtaken_count))
      redo_skim(index, skim, analysis, edit cache, edit notebook, edit storage)
    } else {
      redo_volume(index, first, analysis, edit cache, edit notebook, edit storage)
    }
  }

  for lsn in max(Int(first), storage.bound_count + 1)..notebook.last_lsn + 1 {
    invariant if was_sound {
      analysis.can_redo(cache, notebook, storage, lsn - 1)
        and notebook.log(storage) == log
        and storage.keeps_promise(old storage)
    }

    touch = record.touch_of(u32(lsn), storage.entry(lsn)) else continue
    redo_change(touch, analysis, edit cache, edit notebook, edit storage)
  }
}

// Redoes a volume's changes one by one, from record `first` on.
fn redo_volume(
  index: Size,
  first: Lsn,
  analysis: Analysis,
  edit cache: Cache,
  edit notebook: Notebook,
  edit storage: Storage,
) {
  spec log = old notebook.log(storage)
  spec from = old bound_by(storage.volumes, index)
  spec to = old bound_by(storage.volumes, index + 1)
  spec was_sound = old analysis.can_redo(cache, notebook, storage, from)
    and every place: Place { not analysis.doubts(place, first - 1) }
  claim if was_sound { storage.keeps_promise(old storage) }
  claim if was_sound and succeeds {
    analysis.can_redo(cache, notebook, storage, to) and notebook.log(storage) == log
  }

  claim if succeeds { is_undisturbed() }

  touches = storage.volumes[index].touches()
  prove if was_sound { are_all_changes(log, from, to, touches) } by {
    touches_are_of_log(storage, index, touches)
  }

  for done, touch in touches {
    invariant if was_sound {
      analysis.can_redo(
        cache,
        notebook,
        storage,
        if done < touches.size { touches[done].lsn - 1 } else { to },
      )
        and notebook.log(storage) == log
        and storage.keeps_promise(old storage)
    }

    if touch.lsn >= first {
      redo_change(touch, analysis, edit cache, edit notebook, edit storage)
    }
  }
}

// Whether every change in a volume would be redone, with no page written between them.
fn is_enough(skim: Skim, analysis: Analysis, cache: Cache, storage: Storage) -> Bool {
  cache.capacity == place_count
    and skim.touches.all(
      touch => analysis.may_lack(touch) and cache.stamp(storage, touch.cell.place) < touch.lsn
    )
}

// Makes only the changes that last. No page may be written until it has made them all.
fn redo_skim(
  index: Size,
  skim: Skim,
  analysis: Analysis,
  edit cache: Cache,
  edit notebook: Notebook,
  edit storage: Storage,
) {
  proved require cache.capacity == place_count
  spec log = old notebook.log(storage)
  spec from = old bound_by(storage.volumes, index)
  spec to = old bound_by(storage.volumes, index + 1)
  spec was_sound = old (analysis.can_redo(cache, notebook, storage, from)
    and storage.volumes.get(index) is some(volume)
    and volume.is_skimmed_by(skim.touches)
    and lacks_all(cache, storage, skim.touches))
  claim succeeds and identical(notebook, old notebook) and identical(storage, old storage)
  claim if was_sound { analysis.can_redo(cache, notebook, storage, to) }
  claim is_undisturbed()

  prove if was_sound {
    is_skim(log, from, to, skim.touches)
      and is_midway(cache, cache, storage, log, to, skim.touches, 0)
  } by {
    skim_is_of_log(storage, index, skim.touches)
    skimming_begins(cache, notebook, storage, from, to, skim.touches)
  }

  for done, Touch { lsn, cell, value } in skim.touches {
    invariant identical(notebook, old notebook) and identical(storage, old storage)

    // Each cell has its final value, or a touch that's yet to come gives it that.
    invariant if was_sound {
      is_midway(old cache, cache, storage, log, to, skim.touches, done)
    }

    spec before = cache
    _ = cache.fetch(edit notebook, edit storage, cell.place)
    spec fetched = cache
    cache.apply(cell, value, lsn)
    Watcher.see(:redone(lsn, cell, value))
    prove if was_sound {
      is_midway(old cache, cache, storage, log, to, skim.touches, done + 1)
    } by {
      skimming_goes_on(
        old cache,
        before,
        fetched,
        cache,
        storage,
        log,
        from,
        to,
        skim.touches,
        done,
      )
    }
  }

  prove if was_sound { analysis.can_redo(cache, notebook, storage, to) } by {
    skimming_ends(analysis, old cache, cache, notebook, storage, from, to, skim.touches)
  }
}

// Analysis often shows that a page has a change, and saves fetching it.
fn Analysis.may_lack(self, touch: Touch) -> Bool {
  @dirty_since[Int(touch.cell.place)] is some(since) and since <= touch.lsn
}

inline fn redo_change(
  touch: Touch,
  analysis: Analysis,
  edit cache: Cache,
  edit notebook: Notebook,
  edit storage: Storage,
) {
  spec log = old notebook.log(storage)
  spec was_sound = old analysis.can_redo(cache, notebook, storage, touch.lsn - 1)
    and log.get(touch.lsn - 1) is some(entry)
    and effect(entry) == (touch.cell, touch.value)
  claim if was_sound { storage.keeps_promise(old storage) }
  claim if was_sound and succeeds {
    analysis.can_redo(cache, notebook, storage, touch.lsn) and notebook.log(storage) == log
  }

  claim if succeeds { is_undisturbed() }

  Touch { lsn, cell, value } = touch
  may_lack = analysis.may_lack(touch)
  stamp = if may_lack {
    cache.fetch(edit notebook, edit storage, cell.place).lsn
  } else {
    cache.stamp(storage, cell.place)
  }

  if may_lack and stamp < lsn {
    spec fetched = cache
    cache.apply(cell, value, lsn)
    prove if was_sound {
      cache.is_sound(notebook, storage) and cache.is_current(log, storage, lsn)
    } by {
      applying_is_sound(fetched, cache, notebook, storage, cell, value, lsn)
    }

    Watcher.see(:redone(lsn, cell, value))
  } else {
    Watcher.see(:passed_over(lsn, cell, value, stamp))
  }
}
