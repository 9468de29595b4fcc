import ./adventure { after_orders }
import ./storage { Blackout, Fuse }

fn Narrator.texts(self) -> List<Text> { @lines().map(line => line.text) }

test "a spell is told step by step" {
  var narrator = Narrator.new()
  with Watcher = edit narrator { _ = after_orders("loot", capacity: 1) }
  expect narrator.texts() == [
    "    #1  spell 1 begins: loot, from the gate",
    "        you read the gate page",
    "        spell 1 finds that gate.goblins is 0",
    "        spell 1 finds that gate.gold is 5",
    "    #2  spell 1 changes gate.gold 5 -> 0 (previous #1)",
    "        you WRITE #1 to #2 in the notebook",
    "        you WRITE the gate page, as of #2",
    "        you forget the gate page, to make room",
    "        you read the purse page",
    "    #3  spell 1 changes purse.gold 0 -> 5 (previous #2)",
    "    #4  spell 1 commits",
    "        you WRITE #3 to #4 in the notebook",
    "The gate's gold flies into your purse. Spell 1 is committed.",
  ]
}

test "a second recovery is told as carrying on from the first" {
  var adventure = after_orders("begin loot; step; step; step; step; flush")
  adventure.black_out()
  adventure.storage.fuse = Fuse { writes_left: 1, tear: :cut(9) }
  expect adventure.wake() fails Blackout { .. }

  var narrator = Narrator.new()
  with Watcher = edit narrator { adventure.wake() }
  expect narrator.texts()[..16] == [
    "Record #5 is half-written: its 9 bytes can't pass the checksum.",
    "        you WRITE a line through it",
    "ANALYSIS. There's no bookmark, so you read it all, from #1 to #4.",
    "        spell 1 never committed, and got as far as #4",
    "        the gate page may lack changes from #2 on",
    "        the purse page may lack changes from #3 on",
    "REDO. You repeat history from #2, committed or not.",
    "        you read the gate page",
    "    #2  already on its page: gate.gold became 0",
    "        you read the purse page",
    "    #3  already on its page: purse.gold became 5",
    "    #4  redone: purse.gold is 0",
    "UNDO. You take back 1 unfinished spell, newest change first.",
    "        #3 was undone before the blackout, so spell 1 skips to #2",
    "    #5  spell 1 compensates for #2: gate.gold back to 5 (next #1)",
    "    #6  spell 1 ends, wholly undone",
  ]
}
