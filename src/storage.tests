fn commit_at(lsn: Lsn) -> Record { Record { lsn, entry: :commit(7) } }

test "new storage has the starting dungeon and an empty notebook" {
  storage = Storage.new()
  expect storage.dungeon() == Dungeon.at_start()
  expect storage.read_record(each(-1, 0, 1)) is none and storage.torn_size() == 0
}

test "a record that's torn at any byte is found and trimmed, and those before it are kept" {
  whole_count = u32(each(0..3))
  kept = each(1..record_size)
  tear = each(Tear.cut(kept), Tear.smudged(kept))

  var storage = Storage.new()
  for lsn in 1..=whole_count { storage.append(commit_at(u32(lsn))) }
  before = copy storage
  expect storage.torn_size() == 0

  next = commit_at(whole_count + 1)
  storage.fuse = Fuse { writes_left: 0, tear }
  expect storage.append(next) fails Blackout { write: :record(_), .. }
  expect storage.torn_size() == if tear is :cut(_) { kept } else { record_size }
  expect storage.read_record(next.lsn) is none

  storage.trim_torn_record()
  expect storage == before
  storage.append(next)
  expect storage.read_record(next.lsn) == next
}

test "a whole record in the wrong position isn't believed" {
  storage = Storage { ..Storage.new(), ending: copy encode(commit_at(2))[..] }
  expect storage.read_record(1) is none and storage.torn_size() == record_size
}

fn write_each_kind(edit storage: Storage) {
  storage.append(commit_at(1))
  storage.write_page(:hall, Page { ..storage.page(:hall), lsn: 1 })
  storage.write_bookmark(1)
  storage.trim_torn_record()
}

test "the fuse counts every kind of write, and the one that it stops has no effect" {
  done = each(0..4)
  stopped = [Write.record(1), :page(:hall, 1), :bookmark(1), :trim][done]
  var storage = Storage.new()
  storage.fuse = Fuse { writes_left: done }
  expect write_each_kind(edit storage) fails Blackout { write: stopped, tear: :nothing }

  expect storage.fuse is none
  expect storage.record_count() == Int(done > 0)
  expect Int(storage.page(:hall).lsn) == Int(done > 1)
  expect Int(storage.bookmark) == Int(done > 2)
}

test "rewinding takes back every kind of write, and a torn record" {
  var storage = Storage.new()
  for lsn in 1..=each(0..3) { storage.append(commit_at(u32(lsn))) }
  before = copy storage
  for _ in 0..each(0..3) { storage.append(commit_at(u32(storage.record_count() + 1))) }
  storage.repeat(:page(:hall, Page { lsn: 0, slots: [7; slot_count] }))
  storage.write_bookmark(1)
  storage.fuse = Fuse { writes_left: 0, tear: each(Tear.nothing, Tear.cut(3), Tear.smudged(3)) }
  expect storage.append(commit_at(u32(storage.record_count() + 1))) fails Blackout { .. }

  storage.rewind(before.mark())
  expect storage == before
}
