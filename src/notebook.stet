// The end of the notebook. A new record is only a draft in the wizard's head, and a blackout loses
// it, until something needs it to be written down.
import ./bookmark
import ./events { Watcher }
import ./history
import ./ledger { has_no_commit, is_lawful }
import ./record { Entry, Lsn, Record }
import ./storage { Storage, is_undisturbed }

pub type Notebook { pub readonly drafts: Deque<Record>, pub readonly last_lsn: Lsn }

// Every record, whether it's written or only drafted.
pub spec fn Notebook.log(self, storage: Storage) -> [Entry] {
  joined(storage.log(), @drafts.items())
}

spec fn joined(written: [Entry], drafts: [Record]) -> [Entry] {
  opaque

  claim result.size == written.size + drafts.size and written.is_prefix_of(result)

  written + drafts.map(draft => draft.entry)
}

// Storage is sound, and the drafts carry on from its last record.
pub spec fn Notebook.follows(self, storage: Storage) -> Bool {
  storage.is_sound()
    and storage.is_untorn()
    and is_lawful(@log(storage))
    and @last_lsn == @log(storage).size
    and every index, draft in @drafts.items() { draft.lsn == storage.log().size + index + 1 }
}

// Some drafts may have been written, but no record has been added, lost or changed.
pub spec fn only_wrote(before: Notebook, was: Storage, after: Notebook, now: Storage) -> Bool {
  after.log(now) == before.log(was) and now.log().size >= was.log().size
}

// Carries on from the last record in storage, which mustn't be torn.
pub fn Notebook.resume(storage: Storage) -> Notebook {
  require storage.torn_size() == 0
  claim if storage.is_sound() {
    result.follows(storage) and result.log(storage) == storage.log()
  }

  Notebook { drafts: Deque(), last_lsn: u32(storage.record_count()) }
}

pub fn Notebook.draft(edit self, entry: Entry) -> Lsn {
  claim result == @last_lsn == old @last_lsn + 1
  claim @drafts.items() == old @drafts.items() + [Record { lsn: result, entry }]
  claim every storage: Storage { @log(storage) == (old self).log(storage) + [entry] }

  @last_lsn += 1
  record = Record { lsn: @last_lsn, entry }
  @drafts.push_back(record)
  Watcher.see(:drafted(record))
  @last_lsn
}

// Writes the drafts up to and including `lsn`. Each one is a separate write.
pub fn Notebook.force(edit self, edit storage: Storage, lsn: Lsn) {
  claim if succeeds { storage.record_count() >= lsn }
  claim if succeeds { is_undisturbed() }
  claim storage.pages == old storage.pages and storage.bookmark == old storage.bookmark

  spec log = old @log(storage)
  spec was_sound = old @follows(storage)
  claim if was_sound { storage.is_sound() and storage.log().is_prefix_of(log) }
  claim if was_sound and fails { (old storage).log().size <= storage.log().size < lsn }
  claim if was_sound and has_no_commit(storage.log(), (old storage).log().size) {
    storage.keeps_promise(old storage)
  }

  claim if was_sound and succeeds {
    @follows(storage)
      and @log(storage) == log
      and storage.log().size == max((old storage).log().size, lsn)
  }

  while storage.record_count() < lsn {
    invariant storage.pages == old storage.pages and storage.bookmark == old storage.bookmark
    invariant if was_sound {
      @follows(storage)
        and @log(storage) == log
        and (old storage).log().size <= storage.log().size <= max((old storage).log().size, lsn)
    }

    spec written = storage.log()
    prove if was_sound { is_lawful(log[..min(written.size + 1, log.size)]) } by {
      ledger.beginnings_are_lawful(log, min(written.size + 1, log.size))
    }

    prove if was_sound and has_no_commit(written, (old storage).log().size) {
      storage.keeps_promise(old storage)
    } by {
      prove written[..(old storage).log().size] == (old storage).log()
      ledger.stays_settled(written, (old storage).log().size)
    }

    record = @drafts.pop_front() else panic("only a drafted record is forced")
    proof history.pages_stay_true(written, written + [record.entry])
    prove if was_sound { log[..written.size + 1] == written + [record.entry] }
    proof bookmark.stays_safe_as_log_grows(
      storage.bookmark,
      written,
      written + [record.entry],
      storage.pages,
    )
    storage.append(record)
    Watcher.see(:wrote(:record(record.lsn)))
  }

  prove if was_sound and has_no_commit(storage.log(), (old storage).log().size) {
    storage.keeps_promise(old storage)
  } by {
    prove storage.log()[..(old storage).log().size] == (old storage).log()
    ledger.stays_settled(storage.log(), (old storage).log().size)
  }
}

// Finds a record among the drafts or in storage.
pub fn Notebook.read(self, storage: Storage, lsn: Lsn) -> Record {
  claim if @follows(storage) { @log(storage).get(lsn - 1) == result.entry }

  written = storage.record_count()
  if lsn > written { return @drafts[Int(lsn) - written - 1] }
  Record { lsn, entry: storage.entry(lsn) }
}
