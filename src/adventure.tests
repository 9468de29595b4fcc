import random
import ./dungeon { Direction, Place, doorway }
import ./events { Watcher }
import ./model { Witness }
import ./random_orders { any_order }
import ./rehearsal { Rehearsal }
import ./script
import ./storage { Fuse, Journal, Tear, Written }

fn random_fuse(edit rng: random.Rng, most_writes: Int) -> Fuse {
  tears = [Tear.nothing, :cut(rng.between(1, 31)), :smudged(rng.between(1, 31))]
  Fuse { writes_left: rng.below(most_writes), tear: tears[rng.below(3)] }
}

// These are the harms, stated without the model.
fn expect_no_harm(dungeon: Dungeon) {
  expect (dungeon.total(:gold), dungeon.total(:goblins), dungeon.total(:wizard)) == (150, 9, 1)
  for place in Place.all {
    for direction in Direction.all {
      door = doorway(place, direction) else continue
      expect dungeon.cell(door.near_side()) == dungeon.cell(door.far_side())
    }
  }
}

test "through many blackouts, the dungeon is what the committed spells made it" (
  seed: u32,
  capacity: Capacity,
) {
  var rng = random.new(seed), adventure = Adventure.new(capacity), witness = Witness.new()
  for _ in 0..8 {
    adventure.storage.fuse = random_fuse(edit rng, 80)
    while adventure.wizard is some(wizard) {
      if wizard.castings.is_empty() { expect adventure.dungeon() == witness.promised }
      order = any_order(edit rng, adventure)
      with Watcher = edit witness {
        adventure.obey(order) catch _ {}
      }
    }

    while adventure.wizard is none {
      adventure.storage.fuse = random_fuse(edit rng, 20)
      adventure.wake() catch Blackout { .. } {}
    }

    expect adventure.dungeon() == witness.promised
    expect_no_harm(adventure.dungeon())
  }
}

// Flushes a page in a copy of the adventure, and compares all that it does with what it should.
fn expect_right_flush(before: Adventure, place: Place) {
  mind = before.wizard?.mind else panic("no fuse was lit")
  var due = List<Written>(), frames = copy mind.cache.frames
  for edit frame in frames {
    if frame.place != place or frame.dirty_since is none { continue }
    for draft in mind.notebook.drafts {
      if draft.lsn <= frame.page.lsn and before.storage.skipped != :write_ahead {
        due.push(:record(draft))
      }
    }

    due.push(:page(place, frame.page))
    frame.dirty_since = none
  }

  var after = copy before, run = Rehearsal {}
  with Journal = edit run { after.obey(:flush(place)) }
  expect run.turns.map(turn => turn.written) == due
  expect after.wizard?.mind.cache.frames == frames and after.dungeon() == before.dungeon()
}

test "flushing any page at any moment writes just that page and its drafts, if it's dirty" (
  seed: u32,
  capacity: Capacity,
  skipped: Rule?,
) {
  var rng = random.new(seed), adventure = Adventure.new(capacity, skipped)
  for _ in 0..60 {
    adventure.obey(any_order(edit rng, adventure)) catch _ {}
    for place in Place.all { expect_right_flush(adventure, place) }
  }
}

// A new adventure, once the wizard has obeyed these orders. Other modules' tests use it too.
pub fn after_orders(typed: Str, skipped: Rule? = none, capacity: Capacity = 4) -> Adventure {
  var adventure = Adventure.new(capacity, skipped)
  for line in script.parse(typed) { adventure.obey(line.order) }
  adventure
}

test "only skipping write-ahead writes a page before its drafts, whether flushed or pushed out" {
  skipped = each(Rule.all)
  last = each("flush", "flush gate", "step")
  adventure = after_orders("begin loot; step; step; step; {last}", skipped, 1)
  expect adventure.storage.page(:gate).lsn == 2
  expect adventure.storage.record_count() == if skipped is :write_ahead { 0 } else { 2 }
}

test "only skipping commit leaves a commit drafted, and its locks are still freed" {
  skipped = each(Rule.all)
  adventure = after_orders("loot; drop 2", skipped)
  expect adventure.dungeon().at(:purse, :gold) == 3
  expect adventure.storage.record_count() == if skipped is :commit { 0 } else { 8 }
}

test "with commit skipped, a page still has its own drafts written, and no later ones" {
  expect after_orders("loot; flush", :commit).storage.record_count() == 3
}

test "a checkpoint has its drafts written, and a cancel undoes, whatever is skipped" {
  adventure = after_orders("begin loot; step; step; step; cancel; checkpoint", each(Rule.all))
  expect adventure.storage.record_count() == 7 and adventure.dungeon() == Dungeon.at_start()
}

test "waking leaves out just the pass that's skipped" {
  skipped = each(Rule.all)
  var adventure =
    after_orders("begin open s; step; step; step; flush; e; loot; checkpoint", skipped)
  adventure.black_out()
  adventure.wake()
  expect adventure.dungeon().at(:purse, :gold) == if skipped is :redo { 0 } else { 10 }
  expect adventure.dungeon().at(:gate, :south) == if skipped is :undo { 1 } else { 0 }
  expect adventure.wizard?.mind.under_way.size == 0

  undo_records = Watcher.see.calls.count(call => {
    call.args.event is :drafted(record) and record.entry is :compensation(_) | :end(_)
  })

  expect undo_records == if skipped is :undo { 0 } else { 2 }
}
