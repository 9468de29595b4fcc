import ./record { Entry }
import ./storage { Blackout, Fuse }

const gate_gold = Cell { place: :gate, slot: :gold }
const hall_gold = Cell { place: :hall, slot: :gold }

fn entries(mind: Mind, storage: Storage) -> List<Entry> {
  List.filled_by(mind.notebook.last_lsn, i => mind.notebook.read(storage, u32(i + 1)).entry)
}

test "a commit writes the spell's records, and no page" {
  var storage = Storage.new()
  var mind = Mind.new(storage, 4)
  spell = mind.begin(:loot, :gate)
  mind.change(edit storage, spell, gate_gold, 0)
  mind.change(edit storage, spell, gate_gold, 0)  // This changes nothing, so it gets no record.
  expect storage.record_count() == 0

  mind.commit(edit storage, spell)
  change = Change { spell, previous: 1, cell: gate_gold, before: 5, after: 0 }
  expect entries(mind, storage) == [Entry.begin(1, :loot, :gate), :change(change), :commit(1)]
  expect storage.record_count() == 3 and storage.dungeon() == Dungeon.at_start()
  expect mind.peek(storage).cell(gate_gold) == 0 and mind.under_way.is_empty()
}

test "rolling back compensates for each change, newest first, across spells" {
  var storage = Storage.new()
  var mind = Mind.new(storage, each(1, 4))
  first = mind.begin(:loot, :gate)
  second = mind.begin(:loot, :hall)
  mind.change(edit storage, first, gate_gold, 1)
  mind.change(edit storage, second, hall_gold, 2)
  mind.change(edit storage, first, gate_gold, 3)
  mind.roll_back(edit storage, [first, second])

  expect entries(mind, storage)[5..] == [
    Entry.compensation(Compensation {
      spell: 1,
      undone: 5,
      undo_next: 3,
      cell: gate_gold,
      restored: 1,
    }),
    :compensation(Compensation {
      spell: 2,
      undone: 4,
      undo_next: 2,
      cell: hall_gold,
      restored: 10,
    }),
    :compensation(Compensation { spell: 1, undone: 3, undo_next: 1, cell: gate_gold, restored: 5 }),
    :end(2),
    :end(1),
  ]
  expect mind.peek(storage) == Dungeon.at_start() and mind.under_way.is_empty()
}

test "a checkpoint lists spells and dirty pages, and is bookmarked only once it's whole" {
  var storage = Storage.new()
  var mind = Mind.new(storage, 4)
  spell = mind.begin(:loot, :gate)
  _ = mind.read(edit storage, hall_gold)
  mind.change(edit storage, spell, gate_gold, 1)
  mind.change(edit storage, spell, gate_gold, 2)

  var interrupted = copy storage, same_mind = copy mind
  interrupted.fuse = Fuse { writes_left: each(0..=7) }
  expect same_mind.checkpoint(edit interrupted) fails Blackout { .. }
  expect interrupted.bookmark == 0

  mind.checkpoint(edit storage)
  expect entries(mind, storage)[3..]
    == [Entry.checkpoint(2), :under_way(1, 3), :dirty(:gate, 2), :checkpoint_end]
  expect storage.bookmark == 4 and storage.dungeon() == Dungeon.at_start()
}
