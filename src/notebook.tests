import ./storage { Blackout, Fuse }

fn with_three_drafts(storage: Storage) -> Notebook {
  var notebook = Notebook.resume(storage)
  for spell in 1..=3 { _ = notebook.draft(:commit(u32(spell))) }
  notebook
}

test "forcing writes only as far as it's asked to, and every record can still be read" {
  forced = u32(each(0..=3))
  var storage = Storage.new()
  var notebook = with_three_drafts(storage)
  notebook.force(edit storage, forced)
  expect storage.record_count() == forced

  lsn = u32(each(1..=3))
  expect notebook.read(storage, lsn) == Record { lsn, entry: :commit(lsn) }
}

test "after a blackout, numbering carries on from the last record that was written" {
  var storage = Storage.new()
  var notebook = with_three_drafts(storage)
  storage.fuse = Fuse { writes_left: 1 }
  expect notebook.force(edit storage, 3) fails Blackout { write: :record(2), .. }

  notebook = Notebook.resume(storage)
  expect notebook.draft(:checkpoint_end) == 2
}
