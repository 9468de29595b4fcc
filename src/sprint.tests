// The marathon always begins in the same dungeon, and rolls fair dice. These tests give the sprint
// and the wizard the same orders from loaded dice, in dungeons of other shapes.
import random
import ./adventure { Adventure }
import ./dice { choice_limit, choices, fewest_draws }
import ./dungeon { Direction, Dungeon, Slot, cell_at, doorway, place_count }
import ./events { Event, Watcher }
import ./mind { Mind, first_spell }
import ./orders { Refusal }
import ./record { Entry, Record, no_record }
import ./storage { Page, Storage }
import ./volume { Start, Volume }

// The gold and the goblins are in a few heaps, and each door may be open or shut.
fn random_dungeon(edit rng: random.Rng) -> Dungeon {
  var world = Dungeon.at_start()
  for place in Place.all {
    for (slot, heap_count) in [(Slot.gold, place_count), (:goblins, place_count - 1)] {
      moved = replace(edit world.at(place, slot), 0)
      world.at(
        if rng.chance(0.5) { place } else { Place.all[rng.below(heap_count)] },
        slot,
      ) += moved
    }

    for direction in Direction.all {
      door = doorway(place, direction) else continue
      is_open = u32(rng.chance(0.7))
      world.cell(door.near_side()) = is_open
      world.cell(door.far_side()) = is_open
    }
  }

  world
}

// A few of the choices come up far more often than the rest, so that spells get in each other's
// way.
fn loaded_rolls(edit rng: random.Rng, count: Size) -> List<Roll> {
  favorites = List.filled_by(6, _ => rng.below(choices.size))
  List.filled_by(count, _ => {
    choice = if rng.chance(0.7) { favorites[rng.below(6)] } else { rng.below(choices.size) }
    u8((fewest_draws + Int(choices[choice] is not :go(_))) * choice_limit + choice)
  })
}

fn cells_of(world: Dungeon) -> Cells {
  var cells: Cells = [0; cell_count]
  for index in 0..cell_count { cells[index] = u8(world.cell(cell_at(index))) }
  cells
}

type Scribe { entries: List<Entry> = [], deadlock_count: Int = 0 }

Scribe is Watcher {
  fn see(edit self, event: Event) {
    if event is :drafted(record) { @entries.push(record.entry) }
    if event is :fizzled(_, :deadlock) { @deadlock_count += 1 }
  }
}

// Returns the dungeon that the wizard makes of these rolls.
fn obey_rolls(world: Dungeon, rolls: [Roll], edit scribe: Scribe) -> Dungeon {
  var storage = Storage.new()
  for place in Place.all {
    storage.repeat(:page(place, Page { lsn: no_record, slots: world.pages[Int(place)] }))
  }

  var adventure = Adventure.resume(storage, Mind.new(storage, place_count)), at = 0
  while at < rolls.size {
    wanted = choices[dice.choice(rolls[at])]
    is_full = adventure.wizard?.castings.size == most_under_way and wanted is not :go(_)
    at += if is_full { fewest_draws } else { dice.draw_count(rolls[at]) }
    with Watcher = edit scribe {
      adventure.obey(if is_full { :step(:all) } else { wanted }) catch Refusal(_) {}
    }
  }

  expect adventure.wizard?.castings.size == 0
  adventure.dungeon()
}

// Returns what the wizard did, as far as the sprint's last rest.
fn expect_the_wizards_own(seed: Int, roll_count: Size) -> Scribe {
  var rng = random.new(seed), scribe = Scribe {}
  world = random_dungeon(edit rng)
  rolls = loaded_rolls(edit rng, roll_count)

  var jottings = List.filled(2 * roll_count + most_records_in_order, Jotting(0))
  (rest, _) = run(cells_of(world), rolls, 2 * roll_count, edit jottings)
  start = Start { lsn: 1, spell: first_spell, cells: cells_of(world) }
  expect cells_of(obey_rolls(world, rolls[..rest.roll_count], edit scribe)) == rest.cells
  expect Volume.bind(start, jottings[..rest.record_count]).entries() == scribe.entries
  scribe
}

test "the sprint does just what the wizard would, in any dungeon" (seed: Int) {
  set_time_limit(120s)
  _ = expect_the_wizards_own(seed, 4000)
}

test "the sprint does just what the wizard would, through hundreds of deadlocks" {
  set_time_limit(120s)
  var record_count = 0, deadlock_count = 0
  for seed in 0..60 {
    scribe = expect_the_wizards_own(seed, 8000)
    record_count += scribe.entries.size
    deadlock_count += scribe.deadlock_count
  }

  expect record_count > 150_000 and deadlock_count > 200
}

// Following the waits one at a time, from the first of these moves.
fn waits_for_itself(indexes: [Int]) -> Bool {
  var waiter = 0
  for _ in indexes {
    needs = moves[indexes[waiter]].needs
    waiter = indexes.find_where(index => (moves[index].holds & needs) != 0) else return false
    if waiter == 0 { return true }
  }

  false
}

// Extends a chain of spells in which each waits for the next, and tries it with the others in every
// order. It counts the deadlocks of each length.
fn try_chains(edit chain: List<Int>, edit counts: [Int; most_under_way + 1]) {
  var indexes = [0; most_under_way]
  indexes[..chain.size].copy_from(chain)
  is_cycle = waits_for_itself(indexes)
  counts[chain.size] += Int(is_cycle)
  for (a, b, c) in [(1, 2, 3), (1, 3, 2), (2, 1, 3), (2, 3, 1), (3, 1, 2), (3, 2, 1)] {
    others = u64(indexes[a]) | (u64(indexes[b]) << 16) | (u64(indexes[c]) << 32)
    expect is_deadlocked(indexes[0], others) == is_cycle
  }

  if chain.size == most_under_way { return }
  needs = moves[chain[chain.size - 1]].needs
  for next, move in moves {
    if (move.holds & needs) == 0 or chain.any(index => (moves[index].holds & move.holds) != 0) {
      continue
    }

    chain.push(next)
    try_chains(edit chain, edit counts)
    _ = chain.pop()
  }
}

test "the sprint finds a deadlock in just those chains of waits that lead back to their start" {
  set_time_limit(120s)
  var counts = [0; most_under_way + 1]
  for first, move in moves {
    var chain: List<Int> = [first]
    if move.holds != 0 and move.needs != 0 { try_chains(edit chain, edit counts) }
  }

  // With today's spells and doors, no deadlock takes more than two.
  expect counts[2] > 600 and counts[3] + counts[4] == 0
}
