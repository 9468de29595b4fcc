// What analysis knows after each record that it reads, and what redo needs of it.
part of recovery

spec fn Analysis.last_of(self, spell: SpellId) -> Lsn? {
  if @newest is some((newest, lsn)) and newest == spell { lsn } else { @under_way.get(spell) }
}

// Whether `newest` is kept out of the map.
spec fn Analysis.is_tidy(self) -> Bool {
  if @newest is some((spell, _)) { not @under_way.has(spell) }
}

// Redo would look at this page's changes from that record on.
spec fn Analysis.doubts(self, place: Place, lsn: Int) -> Bool {
  @dirty_since[Int(place)] is some(since) and since <= lsn
}

// Redo would look at every change to the page that comes after this stamp.
spec fn Analysis.covers(self, log: [Entry], place: Place, stamp: Lsn) -> Bool {
  match @dirty_since[Int(place)] {
    some(since) => leaves_alone(log, place, stamp, since - 1)
    none => leaves_alone(log, place, stamp, log.size)
  }
}

spec fn Analysis.still_doubts(self, before: Analysis) -> Bool {
  every place: Place {
    if before.dirty_since[Int(place)] is some(since) { @doubts(place, since) }
  }
}

spec fn Analysis.doubts_changes(self, log: [Entry], from: Int, to: Int) -> Bool {
  every index in 0..log.size {
    if from <= index < to and effect(log[index]) is some((cell, _)) {
      @doubts(cell.place, index + 1)
    }
  }
}

spec fn Analysis.heeds(self, entry: Entry) -> Bool {
  if entry is :dirty(place, since) { @doubts(place, since) }
}

spec fn Analysis.can_note(self, entry: Entry) -> Bool {
  @is_tidy() and (if entry is :begin(spell, _, _) { @last_of(spell) is none })
}

spec fn Analysis.has_noted(self, before: Analysis, lsn: Lsn, entry: Entry) -> Bool {
  @is_tidy()
    and @still_doubts(before)
    and @heeds(entry)
    and (if effect(entry) is some((cell, _)) { @doubts(cell.place, lsn) })
    and every spell: SpellId {
      if ledger.author(entry) == spell {
        if entry is :commit(_) | :end(_) { @last_of(spell) is none } else { @last_of(spell) == lsn }
      } else if entry is :under_way(listed, last) and listed == spell {
        @last_of(spell) == last
      } else {
        @last_of(spell) == before.last_of(spell)
      }
    }
}

// It's right about each spell, unless that's an older one which the checkpoint has yet to list.
spec fn Analysis.has_read(self, log: [Entry], skipped: Int, count: Int) -> Bool {
  opaque

  0 <= skipped <= count <= log.size
    and @is_tidy()
    and @doubts_changes(log, skipped, count)
    and (skipped == 0 or every index in skipped..count { @heeds(log[index]) })
    and every spell: SpellId {
      if @last_of(spell) is some(last) {
        last > 0 and latest(log[..count], spell) == last
      } else {
        latest(log[..count], spell) == 0
          or (latest(log[..skipped], spell) > 0 and not lists_spell(log, skipped, count, spell))
      }
    }
}

proof fn reading_begins(storage: Storage, analysis: Analysis) {
  spec skipped = skipped_by(storage.bookmark)

  require storage.is_sound(), analysis.under_way.is_empty(), analysis.newest is none
  require storage.bookmark != no_record
    or analysis.doubts_changes(storage.log(), 0, storage.bound_count)

  claim analysis.has_read(storage.log(), skipped, max(skipped, storage.bound_count))
}

proof fn reading_goes_on(log: [Entry], skipped: Int, lsn: Int, before: Analysis, after: Analysis) {
  require ledger.is_lawful(log),
    0 < lsn <= log.size,
    lsn < 1 << 32,
    before.has_read(log, skipped, lsn - 1)
  require if before.can_note(log[lsn - 1]) { after.has_noted(before, u32(lsn), log[lsn - 1]) }
  claim after.has_read(log, skipped, lsn)
}

proof fn reading_ends(storage: Storage, analysis: Analysis) {
  spec log = storage.log()

  require storage.is_sound(), analysis.has_read(log, skipped_by(storage.bookmark), log.size)

  claim every spell: SpellId {
    if analysis.last_of(spell) is some(last) {
      last > 0 and latest(log, spell) == last
    } else {
      latest(log, spell) == 0
    }
  }

  claim every place: Place { analysis.covers(log, place, storage.page(place).lsn) }
}

// The first `count` records have been redone, and none is drafted.
spec fn Analysis.can_redo(
  self,
  cache: Cache,
  notebook: Notebook,
  storage: Storage,
  count: Int,
) -> Bool {
  log = notebook.log(storage)
  cache.is_sound(notebook, storage)
    and storage.log().size == log.size
    and cache.is_current(log, storage, count)
    and every place: Place { @covers(log, place, cache.page(storage, place).lsn) }
}
