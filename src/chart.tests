test "the chart has the rooms that were seen, with their contents and doors" {
  var dungeon = Dungeon.at_start()
  dungeon.at(:hall, :seen) = 1
  dungeon.at(:well, :seen) = 1
  dungeon.at(:hall, :east) = 1
  expect draw(dungeon) == [
    "+-------------+-------------+",
    "| gate        | hall        |",
    "| @ $5            $10       ?",
    "|             |             |",
    "+-----###-----+-----   -----+",
    "              | well        |",
    "              |   $8        #",
    "              | g           |",
    "              +-----###-----+",
  ]
}

test "all the gold and goblins fit in the last room" {
  var dungeon = Dungeon.at_start()
  dungeon.at(:vault, :seen) = 1
  dungeon.at(:vault, :gold) = 150
  dungeon.at(:vault, :goblins) = 9
  expect draw(dungeon).any(line => line.ends_with("#   $150      |"))
  expect draw(dungeon).any(line => line.ends_with("| ggggggggg   |"))
}
