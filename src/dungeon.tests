expect Place.all.size == place_count and Slot.all.size == slot_count

test "a door leads to the next room on the map, and back" {
  from = each(Place.all)
  direction = each(Direction.all)
  door = doorway(from, direction) else return
  expect Int(door.to) - Int(from) == [-columns, 1, columns, -1][Int(direction)]
  expect doorway(door.to, opposite(direction))?.near_side() == door.far_side()
}

test "every room can be reached from the gate, and the purse can't" {
  var reached = Set.of([Place.gate])
  for _ in Place.all {
    for from in reached.keys() {
      reached.extend(Direction.all.filter_map(direction => doorway(from, direction)?.to))
    }
  }

  expect reached.size == columns * rows and not reached.has(:purse)
}

test "the dungeon starts with 150 gold, 9 goblins and a wizard at the gate" {
  dungeon = Dungeon.at_start()
  expect dungeon.total(:gold) == 150 and dungeon.total(:goblins) == 9
  expect dungeon.total(:wizard) == 1 and dungeon.at(:gate, :wizard) == 1
}
