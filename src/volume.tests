const gate_gold = Cell { place: :gate, slot: :gold }
const purse_gold = Cell { place: :purse, slot: :gold }

fn from_record_ten(jottings: [Jotting]) -> Volume {
  var cells: Cells = [0; cell_count]
  cells[cell_index(gate_gold)] = 5
  Volume.bind(Start { lsn: 10, spell: 3, cells }, jottings)
}

fn two_spells(value: u8) -> Volume {
  from_record_ten([
    begins(:loot, :gate),
    begins(:shoo, :purse),
    changes(gate_gold) | by_rank(1) | to_value(0),
    changes(purse_gold) | to_value(value),
    changes(purse_gold) | undoes,
    commits | by_rank(1),
    ends | to_value(200),
  ])
}

test "a volume gives back whole records, worked by hand" {
  value = u8(each(1, 30, 31, 32, 255))
  expect two_spells(value).entries() == [
    Entry.begin(3, :loot, :gate),
    :begin(4, :shoo, :purse),
    :change(Change { spell: 3, previous: 10, cell: gate_gold, before: 5, after: 0 }),
    :change(Change { spell: 4, previous: 11, cell: purse_gold, before: 0, after: value }),
    :compensation(Compensation {
      spell: 4,
      undone: 13,
      undo_next: 11,
      cell: purse_gold,
      restored: 0,
    }),
    :commit(3),
    :end(4),
  ]
}

expect from_record_ten([]).entries() == []
expect begins(SpellName.all[SpellName.all.size - 1], :purse) < commit_tag

test "a volume with a wrong byte is damaged" {
  var volume = two_spells(40)
  expect not volume.is_damaged()
  volume.bytes[each(0..volume.bytes.size)] ^= 1
  expect volume.is_damaged()
}

test "a skim keeps the first change to each page, and the last to each cell" (
  sets: List<(Cell, u8)>,
) {
  changed = sets.map(((cell, value)) => changes(cell) | to_value(value))
  volume = from_record_ten([begins(:loot, :gate)] + changed + [commits])
  all = volume.touches()
  kept = all.filter(touch => {
    all.all(other => other.cell.place != touch.cell.place or other.lsn >= touch.lsn)
      or all.all(other => other.cell != touch.cell or other.lsn <= touch.lsn)
  })

  expect volume.skim() == Skim { touches: kept, overtaken_count: sets.size - kept.size }
}
