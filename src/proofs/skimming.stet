// Why redoing just a volume's skim leaves the pages as redoing all of it would.
part of recovery

spec fn are_skims(volumes: [Volume], skims: [Skim]) -> Bool {
  skims.size == volumes.size
    and every index, skim in skims { volumes[index].is_skimmed_by(skim.touches) }
}

// These are some of the changes after record `from` and up to record `to`, in order.
spec fn are_changes(log: [Entry], from: Int, to: Int, touches: [Touch]) -> Bool {
  0 <= from <= to <= log.size and every later, touch in touches {
    from < touch.lsn <= to
      and effect(log[touch.lsn - 1]) == (touch.cell, touch.value)
      and every earlier in 0..later { touches[earlier].lsn < touch.lsn }
  }
}

spec fn are_all_changes(log: [Entry], from: Int, to: Int, touches: [Touch]) -> Bool {
  are_changes(log, from, to, touches) and every index in from..to {
    effect(log[index]) is none or any touch in touches { touch.lsn == index + 1 }
  }
}

spec fn is_skim(log: [Entry], from: Int, to: Int, touches: [Touch]) -> Bool {
  are_changes(log, from, to, touches) and every index in from..to {
    if effect(log[index]) is some((cell, _)) {
      (any touch in touches { touch.cell.place == cell.place and touch.lsn <= index + 1 })
        and any touch in touches { touch.cell == cell and touch.lsn > index }
    }
  }
}

proof fn volume_has_effects(storage: Storage, index: Int) {
  require storage.is_legible(), 0 <= index < storage.volumes.size

  spec (from, to) = (bound_by(storage.volumes, index), bound_by(storage.volumes, index + 1))
  claim 0 <= from <= to <= storage.log().size and storage.volumes[index].start.lsn == from + 1
  claim every at in from..to {
    effect(storage.log()[at]) == storage.volumes[index].effect_at(at - from)
  }
}

proof fn touches_are_of_log(storage: Storage, index: Int, touches: [Touch]) {
  require storage.is_legible(), 0 <= index < storage.volumes.size

  spec volume = storage.volumes[index]

  require volume.has_in_order(touches),
    every at in 0..volume.record_count { volume.is_listed(touches, at) }

  claim are_all_changes(
    storage.log(),
    bound_by(storage.volumes, index),
    bound_by(storage.volumes, index + 1),
    touches,
  )

  volume_has_effects(storage, index)
}

proof fn skim_is_of_log(storage: Storage, index: Int, touches: [Touch]) {
  require storage.is_legible(),
    0 <= index < storage.volumes.size,
    storage.volumes[index].is_skimmed_by(touches)
  claim is_skim(
    storage.log(),
    bound_by(storage.volumes, index),
    bound_by(storage.volumes, index + 1),
    touches,
  )

  volume_has_effects(storage, index)
}

spec fn lacks_all(cache: Cache, storage: Storage, touches: [Touch]) -> Bool {
  every touch in touches { cache.page(storage, touch.cell.place).lsn < touch.lsn }
}

spec fn has_page(touches: [Touch], from: Int, to: Int, place: Place) -> Bool {
  any at in 0..touches.size { from <= at < to and touches[at].cell.place == place }
}

// The first `done` touches have been made, since the cache was `start`.
spec fn is_midway(
  start: Cache,
  cache: Cache,
  storage: Storage,
  log: [Entry],
  to: Int,
  touches: [Touch],
  done: Int,
) -> Bool {
  opaque

  0 <= to <= log.size
    and (every place: Place {
      has_fair_stamp(start, cache, storage, log, to, touches, done, place)
    })
    and every cell: Cell {
      is_right_or_due(cache, storage, log, to, touches, done, cell)
    }
}

spec fn has_fair_stamp(
  start: Cache,
  cache: Cache,
  storage: Storage,
  log: [Entry],
  to: Int,
  touches: [Touch],
  done: Int,
  place: Place,
) -> Bool {
  page = cache.page(storage, place)
  if not has_page(touches, 0, done, place) {
    return page == start.page(storage, place)
      and cache.dirty_since(place) == start.dirty_since(place)
  }

  start.page(storage, place).lsn < page.lsn <= min(to, log.size)
    and history.touches(log[page.lsn - 1], place)
    and (has_page(touches, done, touches.size, place) or leaves_alone(log, place, page.lsn, to))
    and cache.dirty_since(place) is some(since)
    and (if start.dirty_since(place) is some(earlier) {
      since == earlier
    } else {
      since <= log.size and leaves_alone(log, place, start.page(storage, place).lsn, since - 1)
    })
}

// On a page that the skim changes, each cell has its final value, or is yet to be given it.
spec fn is_right_or_due(
  cache: Cache,
  storage: Storage,
  log: [Entry],
  to: Int,
  touches: [Touch],
  done: Int,
  cell: Cell,
) -> Bool {
  not has_page(touches, 0, touches.size, cell.place)
    or (0 <= to <= log.size
      and cache.page(storage, cell.place).slots[Int(cell.slot)] == replay(log[..to]).cell(cell))
    or any at in 0..touches.size { at >= done and touches[at].cell == cell }
}

proof fn skimming_begins(
  cache: Cache,
  notebook: Notebook,
  storage: Storage,
  from: Int,
  to: Int,
  touches: [Touch],
) {
  spec log = notebook.log(storage)

  require cache.is_sound(notebook, storage), cache.is_current(log, storage, from)
  require is_skim(log, from, to, touches), lacks_all(cache, storage, touches)

  claim is_midway(cache, cache, storage, log, to, touches, 0)

  prove every cell: Cell { is_right_or_due(cache, storage, log, to, touches, 0, cell) } by {
    page = cache.page(storage, cell.place)
    if has_page(touches, 0, touches.size, cell.place)
        and not touches.any(touch => touch.cell == cell) {
      history.cell_is_kept(log, cell, page.lsn, to)
    }
  }
}

proof fn skimming_goes_on(
  start: Cache,
  before: Cache,
  fetched: Cache,
  after: Cache,
  storage: Storage,
  log: [Entry],
  from: Int,
  to: Int,
  touches: [Touch],
  done: Int,
) {
  require 0 <= done < touches.size, is_skim(log, from, to, touches)

  spec touch = touches[done]

  require start.is_current(log, storage, from), lacks_all(start, storage, touches)
  require is_midway(start, before, storage, log, to, touches, done),
    fetched.looks_like(before, storage)
  require after.has_applied(fetched, touch.cell, touch.value, touch.lsn)

  claim is_midway(start, after, storage, log, to, touches, done + 1)

  prove every place: Place {
    has_fair_stamp(start, after, storage, log, to, touches, done + 1, place)
  } by {
    prove has_fair_stamp(start, before, storage, log, to, touches, done, place)
  }

  prove every cell: Cell {
    is_right_or_due(after, storage, log, to, touches, done + 1, cell)
  } by {
    prove is_right_or_due(before, storage, log, to, touches, done, cell)
    if cell == touch.cell and every at in done + 1..touches.size { touches[at].cell != cell } {
      history.cell_is_kept(log, cell, touch.lsn, to)
    }
  }
}

proof fn skimming_ends(
  analysis: Analysis,
  start: Cache,
  cache: Cache,
  notebook: Notebook,
  storage: Storage,
  from: Int,
  to: Int,
  touches: [Touch],
) {
  spec log = notebook.log(storage)

  require analysis.can_redo(start, notebook, storage, from), is_skim(log, from, to, touches)
  require is_midway(start, cache, storage, log, to, touches, touches.size)

  claim analysis.can_redo(cache, notebook, storage, to)

  prove every place: Place {
    page = cache.page(storage, place)
    is_true_to(log, place, page)
      and leaves_alone(log, place, page.lsn, to)
      and start.page(storage, place).lsn <= page.lsn
  } by {
    page = cache.page(storage, place)
    prove has_fair_stamp(start, cache, storage, log, to, touches, touches.size, place)
    if has_page(touches, 0, touches.size, place) {
      prove every slot, value in page.slots {
        value == replay(log[..to]).pages[Int(place)][slot]
      } by {
        prove is_right_or_due(cache, storage, log, to, touches, touches.size, Cell {
          place,
          slot: Slot.all[slot],
        })
      }

      history.page_is_kept(log, place, page.lsn, to)
    }
  }

  prove every place: Place {
    if cache.frame(place) is some(frame) { frame.is_sound(log, storage.page(place)) }
  }
}
