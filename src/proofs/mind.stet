// Why each of the mind's changes leaves it sound, and why an undo follows the right links.
part of mind

proof fn pages_are_replayed(mind: Mind, storage: Storage) {
  require mind.is_sound(storage)
  claim every place: Place {
    mind.cache.page(storage, place).slots == replay(mind.log(storage)).pages[Int(place)]
  }

  claim mind.cache.peek(storage) == replay(mind.log(storage))

  log = mind.log(storage)
  history.pages_stay_true(storage.log(), log)
  prove every place: Place {
    mind.cache.page(storage, place).slots == replay(log).pages[Int(place)]
  } by {
    history.page_is_current(log, place, mind.cache.page(storage, place), log.size)
  }
}

spec fn has_drafted(before: Notebook, after: Notebook, storage: Storage, entry: Entry) -> Bool {
  after.last_lsn == before.last_lsn + 1
    and after.drafts.items() == before.drafts.items() + [Record { lsn: after.last_lsn, entry }]
    and after.log(storage) == before.log(storage) + [entry]
}

proof fn drafting_is_sound(before: Mind, notebook: Notebook, storage: Storage, entry: Entry) {
  require before.is_sound(storage), allows(before.log(storage), entry)
  require has_drafted(before.notebook, notebook, storage, entry)
  claim notebook.follows(storage)
  claim entry is :commit(_) or before.cache.is_sound(notebook, storage)
}

// For a record that changes no cell.
proof fn noting_is_sound(before: Mind, after: Mind, storage: Storage, entry: Entry) {
  require before.is_sound(storage), allows(before.log(storage), entry)
  require has_drafted(before.notebook, after.notebook, storage, entry),
    identical(after.cache, before.cache)
  require effect(entry) is none,
    entry is not :commit(_),
    lists_unfinished(after.under_way, after.log(storage))
  claim after.is_sound(storage)
}

proof fn making_is_sound(
  before: Mind,
  after: Mind,
  storage: Storage,
  entry: Entry,
  cell: Cell,
  value: u32,
) {
  require before.is_sound(storage),
    allows(before.log(storage), entry),
    effect(entry) == (cell, value)
  require has_drafted(before.notebook, after.notebook, storage, entry)
  require after.cache.has_applied(before.cache, cell, value, after.notebook.last_lsn)
  require lists_unfinished(after.under_way, after.log(storage))
  claim after.is_sound(storage)

  drafting_is_sound(before, after.notebook, storage, entry)
  cache.applying_is_sound(
    before.cache, after.cache, after.notebook, storage, cell, value, after.notebook.last_lsn,
  )
}

pub spec fn has_no_repeats(spells: [SpellId]) -> Bool {
  every later in 0..spells.size {
    every earlier in 0..later { spells[earlier] != spells[later] }
  }
}

spec fn author_at(log: [Entry], lsn: Int) -> SpellId? { author(try log.get(lsn - 1)) }

// An undo of this spell can carry on from that record.
spec fn can_resume(log: [Entry], spell: SpellId, lsn: Int) -> Bool {
  author_at(log, lsn) == spell
    and latest(log, spell) > 0
    and (lsn == latest(log, spell) or standing(log, spell).last() == lsn)
}

spec fn resumes_at(log: [Entry], next: SpecMap<SpellId, Lsn>) -> Bool {
  every spell: SpellId {
    if next.get(spell) is some(lsn) { can_resume(log, spell, lsn) }
  }
}

// The heap has each spell's next record once, and no others.
spec fn are_due(log: [Entry], next: SpecMap<SpellId, Lsn>, heap: [Lsn]) -> Bool {
  every lsn: Lsn {
    is_due = author_at(log, lsn) is some(spell) and next.get(spell) == lsn
    heap.count_of(lsn) == if is_due { 1 } else { 0 }
  }
}

spec fn is_next_to_undo(log: [Entry], spell: SpellId, lsn: Int) -> Bool {
  records = standing(log, spell)
  match log.get(lsn - 1) {
    some(:change(change)) => records.last() == lsn
      and records.get(records.size - 2) == Int(change.previous)
      and author_at(log, change.previous) == spell
      and loan(log, change.cell)?.spell == spell
    some(:compensation(undo)) => can_resume(log, spell, undo.undo_next)
    some(:begin(_, _, _)) => records.size == 1
    else => false
  }
}

proof fn resuming_follows_links(log: [Entry], spell: SpellId, lsn: Int) {
  require ledger.is_lawful(log), can_resume(log, spell, lsn)
  claim is_next_to_undo(log, spell, lsn)

  ledger.links_hold(log)
}

// Since the notebook was `log`, it has only gained a checkpoint's records.
spec fn has_only_listed(log: [Entry], mind: Mind, storage: Storage) -> Bool {
  mind.is_sound(storage)
    and log.is_prefix_of(mind.log(storage))
    and is_as_it_was(log, mind.log(storage))
}

spec fn lists_spells(log: [Entry], mind: Mind, storage: Storage) -> Bool {
  every spell: SpellId {
    if mind.under_way.has(spell) {
      lists_spell(mind.log(storage), log.size, mind.log(storage).size, spell)
    }
  }
}

spec fn lists_frame(log: [Entry], mind: Mind, storage: Storage, frame: Frame) -> Bool {
  frame.dirty_since is none
    or lists_page(mind.log(storage), log.size, frame.place, storage.page(frame.place).lsn)
}

proof fn listing_is_sound(log: [Entry], before: Mind, after: Mind, storage: Storage, entry: Entry) {
  require has_drafted(before.notebook, after.notebook, storage, entry), author(entry) is none
  require identical(after.cache, before.cache), identical(after.under_way, before.under_way)

  spec (earlier, later) = (before.log(storage), after.log(storage))
  claim if has_only_listed(log, before, storage) and allows(earlier, entry) {
    has_only_listed(log, after, storage)
  }

  claim every spell: SpellId {
    if lists_spell(earlier, log.size, earlier.size, spell) {
      lists_spell(later, log.size, later.size, spell)
    }
  }

  claim every place: Place {
    every stamp: Lsn {
      if lists_page(earlier, log.size, place, stamp) { lists_page(later, log.size, place, stamp) }
    }
  }

  if before.is_sound(storage) and allows(earlier, entry) {
    noting_is_sound(before, after, storage, entry)
  }
}

proof fn checkpoint_is_safe(log: [Entry], mind: Mind, storage: Storage, start: Lsn) {
  require has_only_listed(log, mind, storage),
    start == log.size + 1,
    start <= mind.log(storage).size
  require lists_spells(log, mind, storage)
  require every frame in mind.cache.frames { lists_frame(log, mind, storage, frame) }
  claim bookmark.is_safe(start, mind.log(storage), storage.pages)

  prove every place: Place {
    stamp = storage.page(place).lsn
    leaves_alone(mind.log(storage), place, stamp, log.size)
      or lists_page(mind.log(storage), log.size, place, stamp)
  }
}

pub proof fn memory_is_promised(mind: Mind, storage: Storage) {
  require mind.is_sound(storage)
  claim ledger.settled(mind.log(storage)) == storage.promised()

  ledger.stays_settled(mind.log(storage), storage.log().size)
}

pub proof fn nothing_is_left(mind: Mind, storage: Storage) {
  require mind.is_sound(storage), every spell: SpellId { latest(mind.log(storage), spell) == 0 }
  claim mind.under_way.is_empty() and replay(mind.log(storage)) == storage.promised()

  memory_is_promised(mind, storage)
  ledger.all_is_settled(mind.log(storage))
}
