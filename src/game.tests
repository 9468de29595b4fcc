import random
import ./dungeon { Place, Slot, place_count }
import ./marathon
import ./record
import ./storage { Storage }
import ./transcript { is_order, pick_commands, reads_as_machinery }
import ./typing

const solution: [u8] = embed "../adventures/solution.txt"

fn Game.type_in(edit self, typed: [u8]) -> Text {
  var shown = List<Text>()
  for line in typed.lines() {
    for text in typing.commands(line) { shown.append(@respond(text).lines.map(it => it.text)) }
  }

  shown.join("\n")
}

test "the game can be won" {
  var game = Game.new(4)
  shown = game.type_in(solution)
  expect game.is_over and shown.ends_with("After 0 blackouts, not a coin was lost.")
  expect not shown.contains("fizzles")
}

test "a player who repeats each interrupted command wins, whatever fate does" (seed: Int) {
  var game = Game.new(4, Fate.new(seed))
  for line in solution.lines() {
    for text in typing.commands(line) {
      while game.type_in(text).contains("BLACK OUT") {
        while game.adventure.wizard is none { _ = game.respond("wake") }
      }
    }
  }

  expect game.is_over and game.blackout_count > 0
  expect game.adventure.dungeon().at(:purse, :gold) == 124
}

// Casts spells that write nothing but records until fate strikes, and counts the whole ones.
fn Game.writes_until_blackout(edit self) -> Int {
  before = @adventure.storage.whole_record_count()
  while @adventure.wizard is not none { _ = @respond("drop 0") }
  @adventure.storage.whole_record_count() - before
}

test "a blackout comes after any number of writes from 30 to 75, and after no other" {
  set_time_limit(120s)
  var first = Set<Int>(), second = Set<Int>()
  for seed in 0..500 {
    var game = Game.new(4, Fate.new(seed))
    first.add(game.writes_until_blackout())
    while game.adventure.wizard is none { _ = game.respond("wake") }
    second.add(game.writes_until_blackout())
  }

  expect first.keys().sorted() == List.filled_by(75 - 30 + 1, index => 30 + index)
  expect second == first
}

test "gold only counts once it's committed" {
  var game = Game.new(4)
  _ = game.type_in(solution[..solution.size - "north\n".size])
  _ = game.type_in("drop 50; begin loot; north; step; step; step; step")
  expect not game.is_over and game.adventure.dungeon().at(:purse, :gold) >= goal
  _ = game.type_in("step")
  expect game.is_over
}

// Returns the reason that the player is given for each spell that fizzles.
fn reasons(typed: Str) -> List<Text> {
  var game = Game.new(4)
  game.type_in(typed).lines().filter_map(line => "{try line.cut_text(" fizzles: ").1}")
}

test reasons {
  "south"                       => ["the door is shut."]
  "begin shut east; step; east" => ["you can't stand waiting in a doorway."]
  "east; south; loot"           => ["goblins are in the way."]
  "loot; loot"                  => ["there's no gold to take."]
  "loot; drop 6"                => ["your purse doesn't hold that much."]
  "open east"                   => ["the door is already open."]
  "east; south; open east"      => ["goblins are in the way."]
  "shut south"                  => ["the door is shut."]
  "east; south; shut north"     => ["goblins are in the way."]
  "quiet; east; shut south"     => ["goblins are in the way."]
  "east; south; shoo east"      => ["the door is shut."]
  "shoo east"                   => ["there are no goblins to shoo."]
}

test "any spell that's canceled says so" {
  spell = each("loot", "drop 0", "open south", "shut east", "shoo east")
  expect reasons("begin {spell}; step; cancel") == ["you let it go."]
}

// A walk can't be in one, since it's over before another spell could wait for it.
test "any spell that meets a deadlock says so" {
  typed = each(
    "loot; e; begin loot; begin drop 1; step; step; finish loot",
    "loot; e; begin loot; begin drop 1; step; step; step loot; finish drop",
    "begin open e; e; shut w; begin open w; step; finish",
    "begin shut e; e; begin shut w; step; finish",
    "e; begin shut s; s; begin shoo n; step; step; finish shoo",
  )
  expect reasons(typed) == ["it and another spell are waiting for each other, which is a deadlock."]
}

test "a blackout leaves half a spell in storage, and waking takes it back" {
  var game = Game.new(4)
  _ = game.type_in("begin open south; step; step; step; flush; blackout")
  expect game.type_in("look").contains("+-----???-----+")
  expect game.type_in(each("loot", "memory", "spells", "blackout")) == out_cold
  expect game.type_in("wake").contains("+-----###-----+")
  expect game.type_in("wake") == "You're awake already."
}

test "flushing one page writes the drafts up to its last change first, and no later ones" {
  var game = Game.new(4)
  _ = game.type_in("begin loot; step; step; step; step")
  expect game.type_in("flush gate").lines()
    == ["        you WRITE #1 to #2 in the notebook", "        you WRITE the gate page, as of #2"]
  expect game.type_in("flush {each("gate", "vault")}") == "Done."
  expect game.adventure.storage.record_count() == 2
}

test "an unfinished spell leaves no trace, wherever the flush of one of its pages is struck" {
  var game = Game.new(4)
  start = game.adventure.dungeon()
  nth = each(1..=4)
  _ = game.type_in("begin loot; step; step; step; step")
  _ = game.type_in("doom {nth} {each("lost", "cut", "smudged")}; flush gate")
  expect game.is_awake() == (nth == 4)
  expect game.adventure.storage.page(:gate).lsn == if nth == 4 { 2 } else { 0 }

  _ = game.type_in("blackout; doom 99; wake")
  expect game.is_awake() and game.adventure.dungeon() == start
}

// Returns the pages that the last command writes.
fn pages_written(earlier: Str, last: Str) -> List<Text> {
  var game = Game.new(4)
  _ = game.type_in(earlier)
  game.type_in(last).lines().filter_map(line => "{(try line.cut_text("WRITE the ").1).cut(' ').0}")
}

test "a plain flush keeps its order, whichever page was flushed before it" {
  walk = "loot; e; s; n; open e; e; drop 1"
  order: List<Text> = ["library", "well", "hall", "purse"]
  expect pages_written(walk, "flush") == order

  name = each(Place.all).name
  expect pages_written("{walk}; flush {name}", "flush") == order.filter(page => page != name)
}

test "flushing the purse lets the solution's recovery begin much later" {
  (typed, first) = each(("", 3), ("flush forge", 3), ("flush purse", 169))
  var game = Game.new(4)
  _ = game.type_in(solution.trim().cut_last('\n').0)
  expect game.type_in("{typed}; checkpoint; blackout; wake").contains("history from #{first},")
}

test "doom strikes at the write that was named, in a spell or in recovery" {
  var game = Game.new(4)
  shown = game.type_in("doom 4 smudged; loot")
  expect shown.contains("BLACK OUT, while writing record #4, smudging 16 of its 32 bytes.")
  expect not shown.contains("is committed")
  expect game.type_in("doom 1; wake").contains("BLACK OUT, just before crossing out a torn record.")
  expect game.type_in("wake").ends_with("Your purse holds 0 gold.") and game.blackout_count == 2
}

test "quiet hides a spell's machinery, but not recovery's" {
  var game = Game.new(4)
  _ = game.type_in("quiet")
  expect game.type_in("loot") == "The gate's gold flies into your purse. Spell 1 is committed."
  expect game.type_in("blackout; wake").contains("#3  redone: purse.gold is 5")
  expect game.type_in("verbose; flush").contains("you WRITE the purse page")
}

test "quiet still hides records once their numbers fill the margin" {
  var game = Game.new(4)
  _ = game.type_in("quiet;" + "drop 0;".repeat(4999))
  expect game.adventure.storage.record_count() == 9998
  expect game.type_in("loot") == "The gate's gold flies into your purse. Spell 5000 is committed."
}

type Digits = Int where 1 <= it <= 5

test "quiet hides just an order's machinery, however long the notebook" (
  picks: List<u8>,
  digits: Digits,
  seed: Int,
) {
  set_time_limit(120s)
  var adventure = marathon.run(10.pow(digits) - 9, place_count, seed).0
  adventure.wake()

  var verbose = Game { adventure, fate: none }
  var quiet = Game { ..verbose, is_quiet: true }
  for order in pick_commands(picks).filter(typed => is_order(typed)) {
    story = verbose.type_in(order).lines().filter(line => not reads_as_machinery(line)).join("\n")
    expect quiet.type_in(order) == if story.is_empty() { "Done." } else { story }
  }
}

test "every command gets an answer in every state" (picks: List<u8>, capacity: Capacity) {
  var game = Game.new(capacity)
  for typed in pick_commands(picks) { expect not game.respond(typed).lines.is_empty() }
}

test "a lesson can't be won" {
  var game = Game.new(4, skipped: each(Rule.all))
  expect not game.type_in(solution).contains("daylight, rich") and not game.is_over
  expect game.type_in("look").ends_with("Your purse holds 124 gold.")
}

test "a ruined game only lets the player find out why" {
  var game = Game.new(4, skipped: :redo)
  _ = game.type_in("loot; blackout; wake")
  ruined = copy game
  for typed in pick_commands(List.filled_by(256, pick => u8(pick))) + ["verbose", "?"] {
    if typed.cut(' ').0 is "notebook" | "storage" | "memory" | "help" | "?" | "xyzzy" {
      var unruined = Game { ..ruined, is_ruined: false }
      expect game.type_in(typed) == unruined.type_in(typed)
    } else {
      expect game.type_in(typed) == "It's too late for that."
    }

    expect game.adventure == ruined.adventure and game.is_ruined
  }

  expect game.type_in("doom 0").starts_with("Say which write")
  expect game.type_in(each("quit", "exit")) == "You close the notebook." and game.is_over
}

// Follows a lesson without the game, so that it can say what the verdict on a wake should be.
data Twin { adventure: Adventure, witness: Witness = Witness.new() }

// Returns whether that was a wake which got to its end.
fn Twin.follow(edit self, typed: Str) -> Bool {
  is_awake = @adventure.wizard is not none
  match (command.parse(typed) catch _ { return false }) {
    :order(order) if is_awake => with Watcher = edit @witness {
      @adventure.obey(order) catch _ {}
    }
    :blackout => @adventure.black_out()
    :doom(fuse) => @adventure.storage.fuse = fuse
    :wake if not is_awake => @adventure.wake() catch _ {}
    else => {}
  }

  not is_awake and @adventure.wizard is not none
}

fn Twin.wrong_numbers(self) -> Text {
  (dungeon, promised) = (@adventure.dungeon(), @witness.promised)
  var lines = ""
  for place in Place.all {
    for slot in Slot.all {
      (found, due) = (dungeon.at(place, slot), promised.at(place, slot))
      if found != due {
        lines.add("\n  {place.name}.{slot.name} is {found} and should be {due}")
      }
    }
  }

  lines
}

// After a ruin it goes back to the last good wake, so that hidden harm has time to pile up.
test "a lesson is ruined by every wrong dungeon and no right one, and never crashes" (
  skipped: Rule,
  capacity: Capacity,
  seed: u32,
) {
  set_time_limit(120s)
  var game = Game.new(capacity, skipped: skipped), rng = random.new(seed)
  var twin = Twin { adventure: Adventure.new(capacity, skipped) }
  var last_good = (game, twin)
  for picked in pick_commands(List.filled_by(600, _ => u8(rng.below(256)))) {
    typed = if game.adventure.wizard is none and rng.chance(0.25) { "wake" } else { picked }
    shown = game.type_in(typed)
    has_woken = twin.follow(typed)
    wrong = if has_woken { twin.wrong_numbers() } else { "" }
    expect game.is_ruined == (wrong != "") and shown.contains("RUINED") == game.is_ruined
    expect shown.contains("It all comes back") == (has_woken and wrong == "")
    if game.is_ruined {
      expect shown.ends_with("\nThe dungeon is RUINED.{wrong}")
      expect game.type_in("notebook all; storage; memory; look; e").count("too late") == 2
      game = copy last_good.0
      twin = copy last_good.1
    } else if has_woken {
      last_good = (game, twin)
    }
  }
}

// Follows each page's stamp through redo's lines, from the one that it had in storage.
fn expect_true_redo(shown: Str, crashed: Storage) {
  var stamps = crashed.pages.map(page => page.lsn)
  redo = (shown.cut_text("\nREDO.").1 else "").cut_text("\nUNDO.").0
  for line in redo.lines() {
    (number, some(told)) = line.trim().cut_text("  ") else continue
    lsn = u32(number[1..].to_int() else panic("a record's line begins with its number"))
    touch = record.touch_of(lsn, crashed.entry(lsn)) else panic("redo only tells of changes")
    name = "{touch.cell.place.name}.{touch.cell.slot.name}"
    edit stamp = stamps[Int(touch.cell.place)]
    if told.starts_with("redone") {
      expect stamp < lsn
      stamp = lsn
    } else if crashed.skipped == :write_ahead {
      expect told
        == "passed over, as its page is stamped #{stamp}: {name} should have become {touch.value}"
    } else {
      expect stamp >= lsn and told == "already on its page: {name} became {touch.value}"
    }
  }
}

test "redo only says that a page has a change if its stamp can be trusted, and else gives the stamp" (
  other: Rule?,
  capacity: Capacity,
  seed: u32,
) {
  set_time_limit(120s)
  var game = Game.new(capacity, skipped: each(Rule.write_ahead, other)), rng = random.new(seed)
  var last_good = copy game
  for typed in pick_commands(List.filled_by(300, _ => u8(rng.below(256)))) {
    if game.is_awake() {
      _ = game.type_in(typed)
    } else {
      crashed = copy game.adventure.storage
      expect_true_redo(game.type_in("wake"), crashed)
      if game.is_ruined { game = copy last_good } else { last_good = copy game }
    }
  }
}
