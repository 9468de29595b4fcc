import ./record { Entry, SpellId }
import ./rehearsal { Rehearsal }
import ./storage { Storage }

test "a marathon of any length recovers to what was promised" (
  length: u8,
  capacity: Capacity,
  seed: Int,
) {
  record_count = 4 * Int(length) + 1
  (out_cold, promised) = run(record_count, capacity, seed)
  expect out_cold.storage.record_count() >= record_count

  var adventure = out_cold
  adventure.wake()
  expect adventure.dungeon() == promised
}

fn entries(storage: Storage) -> List<Entry> {
  var all = storage.volumes.flat_map(volume => volume.entries())
  for lsn in storage.bound_count + 1..=storage.whole_record_count() { all.push(storage.entry(lsn)) }
  all
}

// How many records there are at the last rest, when a step of all the spells left none under way.
fn last_rest(entries: [Entry]) -> Int {
  var under_way = Set<SpellId>(), rest = 0
  for index, entry in entries {
    match entry {
      :begin(spell, name, _) => if name is not :walk { under_way.add(spell) }
      :commit(spell) | :end(spell) => if under_way.swap_remove(spell) and under_way.is_empty() {
        rest = index + 1
      }
      else => {}
    }
  }

  rest
}

// Returns how many of the records the relay wrote.
fn expect_the_wizards_own(record_count: RecordCount, seed: Int, pace: Pace) -> Int {
  (fast, fast_promise) = run_in_relay(record_count, seed, pace)
  (plain, promise) =
    run_to_blackout(Adventure.new(place_count), Witness.new(), random.new(seed), record_count)
  expect entries(fast.storage) == entries(plain.storage) and fast_promise == promise
  expect fast.storage.mark() == plain.storage.mark()
  expect fast.storage.ending.last_items(16) == plain.storage.ending.last_items(16)

  // The wizard is far slower, and his records far larger, so he's left no more than he has to be.
  expect fast.storage.bound_count == last_rest(entries(plain.storage)[..record_count - 1])
  fast.storage.bound_count
}

test "the relay writes just what the wizard would, and nearly all of it" {
  set_time_limit(120s)
  expect expect_the_wizards_own(60_000, each(1, 2), relay.pace_for(60_000)) > 55_000
}

test "the relay writes just what the wizard would, at any pace" (length: u16, seed: Int, legs: u8) {
  set_time_limit(120s)
  _ = expect_the_wizards_own(1 + length % 4096, seed, 1 + 16 * Int(legs))
}

test "the relay writes just what the wizard would, if the end is beside a rest" {
  pace = relay.pace_for(2000)
  rest = relay.run(2000, 1, pace).storage.bound_count
  expect rest > 0
  _ = expect_the_wizards_own(rest + each(-1..=2), 1, pace)
}

// Seed 46 goes a long way without a rest, and the other has a number that would be drawn again.
test "the relay writes nearly all of a long marathon, even with a rare seed" {
  set_time_limit(120s)
  (record_count, seed) = each((26_000_000, 46), (100_000, 4947285244495930080))
  expect run(record_count, place_count, seed).0.storage.bound_count > record_count - 5000
}

fn recover_once(
  edit storage: Storage,
  capacity: Capacity,
  should_flush: Bool,
) -> (Rehearsal, Dungeon, SpellId) {
  var run = Rehearsal {}
  var mind = rehearsal.recover(edit storage, capacity, edit run)
  if should_flush { mind.flush(edit storage) }
  (run, mind.peek(storage), mind.next_spell)
}

test "recovery from volumes does just what it would from the wizard's own records" (
  seed: Int,
  capacities: [Capacity?; 3],
  should_flush: Bool,
) {
  set_time_limit(120s)
  var fast = run_in_relay(2000, seed, 1500).0.storage
  var plain =
    run_to_blackout(Adventure.new(place_count), Witness.new(), random.new(seed), 2000).0.storage
  for chosen in capacities {
    capacity = chosen else place_count
    expect recover_once(edit fast, capacity, should_flush)
      == recover_once(edit plain, capacity, should_flush)
    expect fast.mark() == plain.mark()
  }
}
