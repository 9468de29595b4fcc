import ./cache { Cache }
import ./notebook { Notebook }
import ./record { Compensation, Entry, Record }
import ./recovery { recover }
import ./tally { Tally }

fn to_depth(depth: Depth) -> Settings { Settings { capacity: 4, depth, every_byte: false } }

const short_script = "loot; begin drop 2; step; step; flush; checkpoint"

test "the heist survives a blackout at every write" with Watcher = Tally {} {
  settings = Settings { ..to_depth(1), capacity: each(1, 4) }
  report = check(script.parse(script.heist), settings, recover)
  expect report.trial_counts[0] > 2 * report.write_count and Watcher.torn > report.write_count
}

test "the heist has a deadlock and a canceled spell, and leaves three under way" {
  var adventure = Adventure.new(4)
  expect play(edit adventure, script.parse(script.heist)) is none
  hitches = Watcher.see.calls.filter_map(call => {
    if call.args.event is :fizzled(_, hitch) { hitch.name } else { none }
  })

  expect hitches == ["deadlock", "canceled"] and adventure.wizard?.castings.size == 3
}

test "a short adventure survives blackouts in its recoveries too" with Watcher = Tally {} {
  _ = check(script.parse(short_script), to_depth(2), recover)
  expect Watcher.redone > 0 and Watcher.undone > 0 and Watcher.already_undone > 0
}

test "the number of trials, worked by hand" {
  // This writes a checkpoint's two records and the bookmark. Each record can be lost or torn in six
  // ways, and there's a blackout at the bookmark and one after it, which makes 16. Each recovery
  // makes the same three writes, and the 12 that find a torn record trim it first.
  report = check(script.parse("checkpoint"), to_depth(2), recover)
  expect report.write_count == 3 and report.trial_counts == [16, 16 * 16 + 12]

  thorough =
    check(script.parse("checkpoint"), Settings { ..to_depth(1), every_byte: true }, recover)
  expect thorough.trial_counts == [2 * (1 + 2 * 31) + 2]
}

test "an order that the wizard refuses is reported by its line" {
  expect check(script.parse("loot\nnorth"), to_depth(1), recover) fails BadLine {
    number: 2,
    refusal: :wall,
  }
}

fn trust_the_pages(edit storage: Storage, capacity: Capacity) -> Mind {
  storage.trim_torn_record()
  Mind {
    notebook: Notebook.resume(storage),
    cache: Cache.new(capacity),
    under_way: Map(),
    next_spell: 9,
  }
}

test "a recovery that does nothing is caught" {
  expect check(script.parse(short_script), to_depth(1), trust_the_pages) fails Flaw {
    strikes: [_],
    problem: :not_undone(1),
  }
}

// Takes a coin in one committed spell and puts it back in another, so it's only wrong in between.
fn juggle(edit storage: Storage, capacity: Capacity) -> Mind {
  var mind = recover(edit storage, capacity)
  cell = Cell { place: :vault, slot: :gold }
  gold = mind.read(edit storage, cell)
  for value in [gold - 1, gold] {
    spell = mind.begin(:loot, :vault)
    mind.change(edit storage, spell, cell, value)
    mind.commit(edit storage, spell)
  }

  mind
}

test "a recovery that's only wrong if it's interrupted is caught at the second blackout" {
  lines = script.parse(short_script)
  expect check(lines, to_depth(1), juggle) succeeds
  expect check(lines, to_depth(2), juggle) fails Flaw {
    strikes: [_, _],
    problem: :wrong_cell(Cell { place: :vault, slot: :gold }, 49, 50),
  }
}

fn notebook_of(entries: [Entry]) -> Storage {
  var storage = Storage.new()
  for index, entry in entries { storage.append(Record { lsn: u32(index + 1), entry }) }
  storage
}

test "the audit finds a change that's undone twice, never or after its commit, and a torn record" {
  cell = Cell { place: :gate, slot: :gold }
  begin = Entry.begin(1, :loot, :gate)
  change = Entry.change(record.Change { spell: 1, previous: 1, cell, before: 5, after: 0 })
  undo = Entry.compensation(Compensation { spell: 1, undone: 2, undo_next: 1, cell, restored: 5 })
  expect audit(notebook_of([begin, change, undo, :end(1)])) is none
  expect audit(notebook_of([begin, change, undo, undo, :end(1)])) == :wrongly_undone(2)
  expect audit(notebook_of([begin, change, :commit(1), undo])) == :wrongly_undone(2)
  expect audit(notebook_of([begin, change, :end(1)])) == :not_undone(1)
  expect audit(notebook_of([begin, change, undo])) == :not_undone(1)

  var storage = Storage.new()
  storage.fuse = Fuse { writes_left: 0, tear: each(Tear.cut(1), Tear.smudged(1)) }
  expect storage.append(Record { lsn: 1, entry: begin }) fails Blackout { .. }
  expect audit(storage) == :unreadable(1)
}
