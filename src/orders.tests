import ./adventure { after_orders }

fn parse_line(line: Str) -> Order { parse(line.words().list()) }

test parse_line {
  "n"               => :go(:north)
  "go west"         => :go(:west)
  "loot"            => :cast(:loot)
  "cast shoo e"     => :cast(:shoo(:east))
  "begin drop 12"   => :begin(:drop(12))
  "step"            => :step(:all)
  "finish 3"        => :finish(:numbered(3))
  "cancel open"     => :cancel(:named(:open))
  "flush"           => :flush(none)
  "checkpoint"      => :checkpoint
  ""                => fails :unknown
  "begin"           => fails :unknown
  "loot twice"      => fails :unknown
  "open"            => fails :no_direction
  "go up"           => fails :no_direction
  "drop -1"         => fails :no_amount
  "drop 4294967296" => fails :no_amount
  "step 4294967296" => fails :not_under_way
  "flush all"       => fails :no_page
  "flush e"         => fails :no_page
  "flush gat"       => fails :no_page
  "flush 3"         => fails :no_page
  "flush gate gate" => fails :no_page
}

test "flush takes the name of any page" {
  place = each(Place.all)
  expect parse_line("flush {place.name}") == :flush(place)
}

test "a spell stays aimed at the room where it was begun" {
  dungeon = after_orders("begin loot; e; finish").dungeon()
  expect dungeon.wizards_room() == :hall
  expect (dungeon.at(:gate, :gold), dungeon.at(:hall, :gold)) == (0, 10)
}

test "the wizard can't walk through a door whose opening hasn't committed" {
  adventure = after_orders("begin open s; step; step; step; step; s")
  expect adventure.dungeon().wizards_room() == :gate and adventure.wizard?.castings.size == 1
}

test "a walk heeds only the wizard's own side of a door that's being shut" {
  half_shut = "begin shut e; e; step; step; step; step"
  expect after_orders("{half_shut}; w; finish").dungeon() == after_orders("e; w; shut e").dungeon()
  expect after_orders("{half_shut}; step; w").dungeon().wizards_room() == :hall
}

test "a name picks the oldest spell, and finishing all of them outlasts waits" {
  wizard = try after_orders("begin loot; e; begin loot; cancel loot").wizard
  expect wizard.castings.map(casting => casting.spell) == [Spell.loot(:hall)]

  finished = after_orders("begin drop 2; begin loot; step 2; step 2; step 2; step 2; finish")
  expect finished.wizard?.castings.size == 0 and finished.dungeon().at(:purse, :gold) == 3
}

test "orders that make no sense here are refused" {
  expect after_orders("begin open north") fails Refusal.wall
  typed = each("step", "loot; cancel 1", "begin loot; finish drop")
  expect after_orders(typed) fails Refusal.not_under_way
}
