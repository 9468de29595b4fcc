import ./adventure { after_orders }
import ./storage { Blackout, Fuse }

test "looking describes the room" {
  expect look(after_orders("loot; e; s; begin loot")).last_items(4) == [
    "You're at the well. Whatever you shout down it comes back in the same order.",
    "Here: 8 gold, 1 goblin. Doors: north (open), east (shut), south (shut).",
    "Your purse holds 5 gold.",
    "The air shimmers with 1 unfinished spell.",
  ]
}

test "the notebook shows the bookmark and the drafts" {
  expect notebook(after_orders("begin loot; checkpoint; cancel"), 3) == [
    "The notebook has 4 whole records in storage.",
    "    #2  checkpoint begins (the next spell will be 2)   <- bookmark",
    "    #3  checkpoint: spell 1 is under way, as far as #1",
    "    #4  checkpoint ends",
    "These are only drafts in your head, and a blackout would lose them:",
    "    #5  spell 1 ends, wholly undone",
  ]
}

test "after a blackout, the notebook shows a torn record's bytes" {
  var adventure = Adventure.new(4)
  adventure.storage.fuse = Fuse { writes_left: 0, tear: :cut(5) }
  expect adventure.obey(:checkpoint) fails Blackout { .. }
  expect notebook(adventure, 20) == [
    "The notebook has 0 whole records in storage.",
    "It ends in a half-written scrawl:",
    "    #1  0100000006",
  ]
}

test "memory can be ahead of storage" {
  adventure = after_orders("loot")
  expect memory(try adventure.wizard) == [
    "You remember 2 of at most 4 pages.",
    "  gate        #2  gold=0 east=1 wizard=1 seen=1 (dirty since #2)",
    "  purse       #3  gold=5 (dirty since #3)",
  ]
  expect pages(adventure.storage)[1] == "  gate        #0  gold=5 east=1 wizard=1 seen=1"
}

test "spells show their locks and waits" {
  adventure = after_orders("begin loot; step; step; step; loot")
  expect spells(try adventure.wizard) == [
    "Spell 1 (loot, from the gate) has taken 3 of its 4 steps.",
    "  It has locked gate.goblins, gate.gold.",
    "  It's carrying 5 through the air.",
    "  Next it needs purse.gold.",
    "Spell 2 (loot, from the gate) has taken 0 of its 4 steps.",
    "  It's waiting for spell 1 to free gate.goblins.",
  ]
}
