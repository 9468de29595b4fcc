import ./dungeon { Cell, Dungeon, cell_count }
import ./events { Event }
import ./record { Record }
import ./volume { Start, Volume }
import ./storage { Blackout, Fuse, Tear }

fn gold(place: Place) -> Cell { Cell { place, slot: :gold } }

fn count_compensations(storage: Storage) -> Int {
  var count = 0
  for lsn in 1..=storage.record_count() {
    count += Int(storage.read_record(lsn)?.entry is some(:compensation(_)))
  }

  count
}

// Storage has the unfinished spell's three changes in its pages, and lacks the committed one's.
fn worst_of_both() -> Storage {
  var storage = Storage.new()
  var mind = Mind.new(storage, 4)
  unfinished = mind.begin(:loot, :gate)
  for place in [Place.gate, :hall, :well] { mind.change(edit storage, unfinished, gold(place), 99) }
  mind.flush(edit storage)

  committed = mind.begin(:drop, :vault)
  mind.change(edit storage, committed, gold(:vault), 7)
  mind.checkpoint(edit storage)
  mind.commit(edit storage, committed)
  storage
}

fn vault_with(amount: u32) -> Dungeon {
  var dungeon = Dungeon.at_start()
  dungeon.at(:vault, :gold) = amount
  dungeon
}

test "an empty notebook recovers to the start" {
  var storage = Storage.new()
  mind = recover(edit storage, 4)
  expect mind.peek(storage) == Dungeon.at_start() and mind.next_spell == 1
}

test "recovery redoes a committed spell and undoes an unfinished one, across a checkpoint" {
  var storage = worst_of_both()
  mind = recover(edit storage, each(1, 2, 4))
  expect mind.peek(storage) == vault_with(7)
  expect mind.under_way.is_empty() and mind.next_spell == 3
}

test "analysis starts at the checkpoint, and redo at the oldest change that a page may lack" {
  var storage = worst_of_both()
  earlier = Watcher.see.calls.size
  _ = recover(edit storage, 4)
  expect Watcher.see.calls[earlier..earlier + 7].map(call => call.args.event) == [
    Event.analysis_began(7, 12),
    :found_unfinished(1, 4),
    :found_dirty(:vault, 6),
    :redo_began(6),
    :loaded(:vault),
    :redone(6, gold(:vault), 7),
    :undo_began(1),
  ]
}

test "a spell whose commit record is torn is undone" {
  var storage = Storage.new()
  var mind = Mind.new(storage, 4)
  spell = mind.begin(:drop, :vault)
  mind.change(edit storage, spell, gold(:vault), 7)
  mind.flush(edit storage)
  storage.fuse = Fuse { writes_left: 0, tear: each(Tear.cut(31), Tear.smudged(31)) }
  expect mind.commit(edit storage, spell) fails Blackout { .. }

  recovered = recover(edit storage, 4)
  expect recovered.peek(storage) == Dungeon.at_start()
}

test "however often recovery is interrupted, each change is undone once" (
  fuses: List<(u8, Tear)>,
  capacity: Capacity,
) {
  var storage = worst_of_both()
  for (writes, tear) in fuses {
    storage.fuse = Fuse { writes_left: writes % 8, tear }
    _ = recover(edit storage, capacity) catch Blackout { .. } { continue }
  }

  storage.fuse = none
  mind = recover(edit storage, capacity)
  expect mind.peek(storage) == vault_with(7) and count_compensations(storage) == 3
}

test "recovery reads bound volumes, and then the records after them" {
  var storage = Storage.new()
  for amount in [u8(9), 7] {
    lsn = u32(storage.record_count() + 1)
    storage.shelve(Volume.bind(Start { lsn, spell: 1 + lsn / 3, cells: [0; cell_count] }, [
      volume.begins(:drop, :vault),
      volume.changes(gold(:vault)) | volume.to_value(amount),
      volume.commits,
    ]))
  }

  storage.append(Record { lsn: 7, entry: :begin(3, :loot, :gate) })
  expect storage.read_record(6) == Record { lsn: 6, entry: :commit(2) }

  capacity = each(1, place_count)
  for _ in 0..2 {
    mind = recover(edit storage, capacity)
    expect mind.peek(storage) == vault_with(7) and mind.next_spell == 4
  }
}
