// The end of the notebook. A new record is only a draft in the wizard's head, and a blackout loses
// it, until something needs it to be written down.
import ./events { Watcher }
import ./record { Entry, Lsn, Record }
import ./storage { Storage, is_undisturbed }

pub type Notebook { pub readonly drafts: Deque<Record>, pub readonly last_lsn: Lsn }

// Carries on from the last record in storage, which mustn't be torn.
pub fn Notebook.resume(storage: Storage) -> Notebook {
  require storage.torn_size() == 0

  Notebook { drafts: Deque(), last_lsn: u32(storage.record_count()) }
}

pub fn Notebook.draft(edit self, entry: Entry) -> Lsn {
  @last_lsn += 1
  record = Record { lsn: @last_lsn, entry }
  @drafts.push_back(record)
  Watcher.see(:drafted(record))
  @last_lsn
}

// Writes the drafts up to and including `lsn`. Each one is a separate write.
pub fn Notebook.force(edit self, edit storage: Storage, lsn: Lsn) {
  claim if succeeds { storage.record_count() >= lsn }
  claim if succeeds { is_undisturbed() }

  while storage.record_count() < lsn {
    record = @drafts.pop_front() else panic("only a drafted record is forced")
    storage.append(record)
    Watcher.see(:wrote(:record(record.lsn)))
  }
}

// Finds a record among the drafts or in storage.
pub fn Notebook.read(self, storage: Storage, lsn: Lsn) -> Record {
  written = storage.record_count()
  if lsn > written { return @drafts[Int(lsn) - written - 1] }
  Record { lsn, entry: storage.entry(lsn) }
}
