import random
import ./adventure { Adventure }
import ./cache { Cache }
import ./events { Nobody, Watcher }
import ./dungeon { Cell }
import ./notebook { Notebook }
import ./plain_checker { play_adventure }
import ./random_orders { any_order }
import ./recovery { recover }
import ./script { BadLine }

fn to_depth(depth: Depth) -> Settings { Settings { capacity: 4, depth, every_byte: false } }

const short_script = "loot; begin drop 2; step; step; flush; checkpoint"

test "the heist survives a blackout at every write" {
  settings = Settings { ..to_depth(1), capacity: each(1, 4) }
  report = check(script.parse(script.heist), settings, rehearsal.recover)
  expect report.trial_counts[0] > 2 * report.write_count and report.tally.torn > report.write_count
}

test "the heist has a deadlock and a canceled spell, and leaves three under way" {
  var adventure = Adventure.new(4)
  expect play_adventure(edit adventure, script.parse(script.heist)) is none
  hitches = Watcher.see.calls.filter_map(call => {
    if call.args.event is :fizzled(_, hitch) { hitch.name } else { none }
  })

  expect hitches == ["deadlock", "canceled"] and adventure.wizard?.castings.size == 3
}

test "a short adventure survives blackouts in its recoveries too" {
  tally = check(script.parse(short_script), to_depth(2), rehearsal.recover).tally
  expect tally.redone > 0 and tally.undone > 0 and tally.already_undone > 0
}

test "the number of trials, worked by hand" {
  // This writes a checkpoint's two records and the bookmark. Each record can be lost or torn in six
  // ways, and there's a blackout at the bookmark and one after it, which makes 16. Each recovery
  // makes the same three writes, and the 12 that find a torn record trim it first.
  report = check(script.parse("checkpoint"), to_depth(2), rehearsal.recover)
  expect report.write_count == 3 and report.trial_counts == [16, 16 * 16 + 12]

  // In the sequel, two spells write 4 and 2 records, and then there are 2 pages, a checkpoint of 3
  // records, and the bookmark. With the blackout after the end, that's 9 * 7 + 4 for each of
  // the 16.
  expect report.sequel_count == 16 * 67

  thorough = check(
    script.parse("checkpoint"),
    Settings { ..to_depth(1), every_byte: true },
    rehearsal.recover,
  )
  expect thorough.trial_counts == [2 * (1 + 2 * 31) + 2]
}

test "an order that the wizard refuses is reported by its line" {
  expect check(script.parse("loot\nnorth"), to_depth(1), rehearsal.recover) fails BadLine {
    number: 2,
    refusal: :wall,
  }
}

// Lets the checker watch a faulty recovery.
type Fault = trust_the_pages | juggle | trim_late | think_all_saved | if_torn(Slip)

type Slip = skip_undo | forget_pages | write_more | skip_a_number

fn recover_with(
  fault: Fault,
  edit storage: Storage,
  capacity: Capacity,
  edit run: Rehearsal,
) -> Mind {
  with Watcher, Journal = edit run {
    match fault {
      :trust_the_pages => trust_the_pages(edit storage, capacity)
      :juggle => juggle(edit storage, capacity)
      :trim_late => trim_late(edit storage, capacity)
      :think_all_saved => think_all_saved(edit storage, capacity)
      :if_torn(slip) => slip_if_torn(slip, edit storage, capacity)
    }
  }
}

fn check_faulty(lines: [Line], settings: Settings, fault: Fault) -> Report {
  check(
    lines,
    settings,
    (edit storage, capacity, edit run) => recover_with(fault, edit storage, capacity, edit run),
  )
}

fn trust_the_pages(edit storage: Storage, capacity: Capacity) -> Mind {
  if storage.torn_size() > 0 { storage.trim_torn_record() }
  Mind {
    notebook: Notebook.resume(storage),
    cache: Cache.new(capacity),
    under_way: Map(),
    next_spell: 9,
  }
}

test "a recovery that does nothing is caught" {
  expect check_faulty(script.parse(short_script), to_depth(1), :trust_the_pages) fails Flaw {
    strikes: [_],
    problem: :not_undone(1),
  }
}

// This recovery fails an early trial, which shows that a search has begun without waiting for it.
test "a search is refused just if it's too deep to count, and then before any trial" {
  (depth, every_byte) = (each(1..=max_depth), each(false, true))
  settings = Settings { capacity: 4, depth, every_byte, skipped: each(none, Rule.undo) }
  if settings.skipped is none and depth >= if every_byte { 10 } else { 16 } {
    expect check_faulty(script.parse("loot"), settings, :trust_the_pages) fails TooManyToCount {}
  } else {
    expect check_faulty(script.parse("loot"), settings, :trust_the_pages) fails Flaw { .. }
  }

  expect check_faulty(script.parse("north"), settings, :trust_the_pages) fails BadLine { .. }
}

// Takes a coin in one committed spell and puts it back in another, so it's only wrong in between.
fn juggle(edit storage: Storage, capacity: Capacity) -> Mind {
  var mind = recover(edit storage, capacity)
  cell = Cell { place: :vault, slot: :gold }
  gold = mind.read(edit storage, cell)
  for value in [gold - 1, gold] {
    spell = mind.begin(:loot, :vault)
    mind.change(edit storage, spell, cell, value)
    mind.commit(edit storage, spell)
  }

  mind
}

test "a recovery that's only wrong if it's interrupted is caught at the second blackout" {
  lines = script.parse(short_script)
  expect check_faulty(lines, to_depth(1), :juggle) succeeds
  expect check_faulty(lines, to_depth(2), :juggle) fails Flaw {
    strikes: [_, _],
    problem: :wrong_cell(Cell { place: :vault, slot: :gold }, 49, 50),
  }
}

// Writes a page before it looks at the end of the notebook.
fn trim_late(edit storage: Storage, capacity: Capacity) -> Mind {
  page = storage.page(:vault)
  storage.repeat(:page(:vault, page))
  recover(edit storage, capacity)
}

test "trials only share a recovery that begins by trimming the torn record" {
  expect check_faulty(script.parse(short_script), to_depth(1), :trim_late) fails Flaw {
    strikes: [Strike { fuse: Fuse { writes_left: 0, tear: :cut(1) }, .. }],
    problem: :not_discarded(1),
  }
}

// Trims as it should, and only goes wrong after that.
fn slip_if_torn(slip: Slip, edit storage: Storage, capacity: Capacity) -> Mind {
  if storage.torn_size() == 0 { return recover(edit storage, capacity) }

  storage.trim_torn_record()
  if slip is :skip_undo and Audit.new().verdict(storage) is some(:not_undone(_)) {
    return trust_the_pages(edit storage, capacity)
  }

  var mind = recover(edit storage, capacity)
  match slip {
    :forget_pages => if mind.peek(storage) != storage.dungeon() { mind.cache = Cache.new(capacity) }
    :write_more => mind.checkpoint(edit storage)
    :skip_a_number => mind.next_spell += 1
    :skip_undo => {}
  }

  mind
}

test "a recovery that goes wrong after the trim is caught" {
  expect check_faulty(script.parse(short_script), to_depth(1), :if_torn(:skip_undo)) fails Flaw {
    strikes: [Strike { fuse: Fuse { writes_left: 1, tear: :cut(1) }, .. }],
    problem: :not_undone(1),
  }

  expect check_faulty(
    script.parse("loot; loot; drop 1"),
    to_depth(1),
    :if_torn(:forget_pages),
  ) fails Flaw {
    strikes: [Strike { fuse: Fuse { tear: :cut(1), .. }, .. }],
    problem: :wrong_cell(Cell { place: :gate, slot: :gold }, 5, 0),
  }
}

test "trials don't share a recovery that a tear changes, even if it reaches the right dungeon" {
  fault = Fault.if_torn(each(Slip.write_more, Slip.skip_a_number))
  expect check_faulty(script.parse(short_script), to_depth(1), fault) fails Flaw {
    strikes: [Strike { fuse: Fuse { writes_left: 0, tear: :cut(1) }, .. }],
    problem: :strayed(1),
  }
}

// Forgets that its pages are dirty, just after the checkpoint that says so. The dungeon is right,
// and stays right through any number of blackouts, until he plays on.
fn think_all_saved(edit storage: Storage, capacity: Capacity) -> Mind {
  var mind = recover(edit storage, capacity), scratch = copy storage
  scratch.fuse = none
  with Journal = NoJournal {} { mind.flush(edit scratch) }
  mind
}

test "a recovery that's only wrong once he plays on is caught in the sequel" {
  lines = script.parse("east")
  expect check_faulty(lines, to_depth(1), :think_all_saved) succeeds
  expect check_faulty(lines, to_depth(2), :think_all_saved) fails Flaw {
    strikes: [_, Strike { is_in_sequel: true, .. }],
    problem: :wrong_cell(Cell { place: :gate, slot: :wizard }, 1, 0),
  }
}

fn recover_unwatched(edit storage: Storage, capacity: Capacity) -> Mind {
  with Watcher = Nobody {} { recover(edit storage, capacity) }
}

fn expect_plain_report(lines: [Line], settings: Settings) {
  var tally = Tally {}
  plain = with Watcher = edit tally {
    plain_checker.check(lines, settings, recover, recover_unwatched)
  }

  expect check(lines, settings, rehearsal.recover) == Report { ..plain, tally }
}

test "the report is the plain checker's, for real adventures" {
  set_time_limit(120s)
  (text, settings) = each(
    (script.heist, to_depth(1)),
    (short_script.bytes, Settings { ..to_depth(2), capacity: 1 }),
    ("loot".bytes, to_depth(3)),
    ("".bytes, to_depth(4)),
    ("drop 0".bytes, Settings { ..to_depth(2), every_byte: true }),
  )

  expect_plain_report(script.parse(text), settings)
}

fn random_lines(edit rng: random.Rng, capacity: Capacity, most: Size) -> List<Line> {
  var adventure = Adventure.new(capacity), lines = List<Line>()
  for number in 0..most {
    order = any_order(edit rng, adventure)
    adventure.obey(order) catch _ { continue }
    lines.push(Line { number, order })
  }

  lines
}

test "the report is the plain checker's, for random adventures" (seed: u32, capacity: Capacity) {
  set_time_limit(120s)
  var rng = random.new(seed)
  depth = rng.between(1, 2)
  lines = random_lines(edit rng, capacity, [40, 8][depth - 1])
  expect_plain_report(lines, Settings { ..to_depth(depth), capacity })
}

test "a faulty recovery gets the plain checker's flaw" with Watcher = Nobody {} {
  lines = script.parse(short_script)
  var flaws = List<Flaw>()
  _ = plain_checker.check(lines, to_depth(2), juggle, juggle) catch Flaw(flaw) { flaws.push(flaw) }
  _ = check_faulty(lines, to_depth(2), :juggle) catch Flaw(flaw) { flaws.push(flaw) }
  expect flaws.size == 2 and flaws[0] == flaws[1]
}

test "with a rule skipped, the flaw is the simplest of all that the plain checker finds" (
  seed: u32,
  capacity: Capacity,
  skipped: Rule,
) with Watcher = Nobody {} {
  set_time_limit(120s)
  var rng = random.new(seed)
  depth = rng.between(1, 2)
  most = rng.below([40, 8][depth - 1])
  lines = random_lines(edit rng, capacity, most)
  settings = Settings { ..to_depth(depth), capacity, skipped }
  _ = check(lines, settings, rehearsal.recover) catch Flaw(flaw) {
    var simplest: Flaw? = none
    _ = plain_checker.check(lines, settings, recover, recover) catch Flaw(it) { simplest = it }
    expect simplest == flaw
    return
  }

  expect_plain_report(lines, settings)
}

test "without write-ahead, the changes that redo passes over are still counted" {
  settings = Settings { ..to_depth(1), skipped: :write_ahead }
  expect check(script.parse("loot; flush"), settings, rehearsal.recover).tally.already_done == 3
}

test "with a rule skipped, a flaw in a recovery comes before an earlier write of its sequel" {
  settings = Settings { ..to_depth(2), capacity: 1, skipped: :write_ahead }
  expect check([], settings, rehearsal.recover) fails Flaw {
    strikes: [_, Strike { fuse: Fuse { writes_left: 1, .. }, is_in_sequel: true, .. }],
    ..,
  }

  expect check_faulty([], settings, :juggle) fails Flaw {
    strikes: [_, Strike { fuse: Fuse { writes_left: 6, .. }, is_in_sequel: false, .. }],
    ..,
  }
}

test "with a rule skipped, the deepest search stops at the fewest blackouts" {
  settings = Settings { ..to_depth(max_depth), skipped: each(Rule.all), capacity: each(1..=13) }
  expect check([], settings, rehearsal.recover) fails Flaw { strikes: [_, _], .. }
  expect check(script.parse(script.heist), settings, rehearsal.recover) fails Flaw {
    strikes: [_],
    ..,
  }
}
