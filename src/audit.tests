import ./plain_checker
import ./record { Change, Compensation, Record }
import ./storage { Blackout, Fuse, Tear }

fn notebook_of(entries: [Entry]) -> Storage {
  var storage = Storage.new()
  for index, entry in entries { storage.append(Record { lsn: u32(index + 1), entry }) }
  storage
}

fn audit(storage: Storage) -> Problem? {
  found = Audit.new().verdict(storage)
  expect found == plain_checker.audit(storage)
  found
}

test "the audit finds a change that's undone twice, never or after its commit, and a torn record" {
  cell = Cell { place: :gate, slot: :gold }
  begin = Entry.begin(1, :loot, :gate)
  change = Entry.change(Change { spell: 1, previous: 1, cell, before: 5, after: 0 })
  undo = Entry.compensation(Compensation { spell: 1, undone: 2, undo_next: 1, cell, restored: 5 })
  expect audit(notebook_of([begin, change, undo, :end(1)])) is none
  expect audit(notebook_of([begin, change, undo, undo, :end(1)])) == :wrongly_undone(2)
  expect audit(notebook_of([begin, change, :commit(1), undo])) == :wrongly_undone(2)
  expect audit(notebook_of([begin, change, :end(1)])) == :not_undone(1)
  expect audit(notebook_of([begin, change, undo])) == :not_undone(1)

  var storage = Storage.new()
  storage.fuse = Fuse { writes_left: 0, tear: each(Tear.cut(1), Tear.smudged(1)) }
  expect storage.append(Record { lsn: 1, entry: begin }) fails Blackout { .. }
  expect audit(storage) == :unreadable(1)
}
