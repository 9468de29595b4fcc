// Writes nearly all of a marathon's notebook, a leg at a time, on up to four cores.
//
// Only the sprint has to be run in order. While the Runner runs one leg, the Roller rolls the dice
// for the next, and the Binder binds and witnesses the one before.
import parallel
import random
import ./dice { Roll }
import ./dungeon { Dungeon, cell_at, cell_count }
import ./mind { first_spell }
import ./model { Witness }
import ./playbook
import ./sprint { most_records_in_order }
import ./storage { Storage }
import ./volume { Cells, Jotting, Start, Volume }

// Where the wizard takes over. No spell is under way, and no page has been written.
pub data Handover { storage: Storage, next: Start, rng: random.Rng, witness: Witness }

// How many rolls are made for each leg. A leg ends at its last rest, and leaves the rolls after
// that to the next. If it finds no rest it leaves them all, so the legs grow until one does.
pub type Pace = Size where it > 0

// There's a rest about once in 900 rolls, and a record takes about two.
pub fn pace_for(record_count: Int) -> Pace { (record_count / 4).clamp(1 << 10, 1 << 18) }

// Writes up to the last rest within `max_records`.
pub fn run(max_records: Int, seed: Int, pace: Pace) -> Handover {
  cells = to_cells(Dungeon.at_start())
  var roller = Roller.new(seed, pace), runner = Runner.new(cells, max_records, pace)
  var binder = Binder { next: Start { lsn: 1, spell: first_spell, cells } }
  var this_leg = Leg.new(cells, pace), leg_before = Leg.new(cells, pace)

  roller.roll_next_leg()
  while not runner.is_finished {
    runner.rolls.extend(roller.rolls)
    _ = parallel.both_complete(
      () => runner.run(edit this_leg),
      () => parallel.both_complete(() => roller.roll_next_leg(), () => binder.bind(leg_before)),
    )
    swap(edit this_leg, edit leg_before)
  }

  // The binder is always one leg behind, so the last is still to be bound.
  binder.bind(leg_before)
  Binder { storage, next, witness } = take binder
  Handover { storage, next, rng: roller.rng_after(runner.used_count), witness }
}

// A leg seldom needs more room than this, and growing its lists would slow a short marathon.
fn usual_room(pace: Pace) -> Size { pace + pace / 8 }

// The records from one rest to a later one. `jottings` is used again, so it has others after them.
type Leg { jottings: List<Jotting>, record_count: Int = 0, end: Cells }

// Makes an empty leg.
fn Leg.new(end: Cells, pace: Pace) -> Leg {
  Leg { jottings: List.filled(usual_room(pace), Jotting(0)), end }
}

type Roller {
  rng: random.Rng,
  rolls: List<Roll>,                  // Those that were made last.
  leg_starts: List<random.Rng> = [],  // The generator as it was before each leg's rolls.
}

fn Roller.new(seed: Int, pace: Pace) -> Roller {
  Roller { rng: random.new(seed), rolls: List.filled(pace, Roll(0)) }
}

fn Roller.roll_next_leg(edit self) {
  @leg_starts.push(@rng)
  dice.roll_ahead(edit @rng, edit @rolls)
}

// The generator as it would be if only this many rolls had been made.
fn Roller.rng_after(self, roll_count: Int) -> random.Rng {
  var rng = copy @leg_starts[roll_count / @rolls.size]
  for _ in 0..roll_count % @rolls.size { _ = rng.next() }
  rng
}

// It's at a rest between legs.
type Runner {
  cells: Cells,
  records_left: Int,
  rolls: List<Roll> = [],  // Those that it has been given, and has yet to use.
  used_count: Int = 0,
  is_finished: Bool = false,  // Its next rest would take more records than are left.
}

fn Runner.new(cells: Cells, max_records: Int, pace: Pace) -> Runner {
  var runner = Runner { cells, records_left: max_records }
  runner.rolls.reserve(usual_room(pace))
  runner
}

fn Runner.run(edit self, edit leg: Leg) {
  room = min(@records_left, @rolls.size)
  leg.jottings.grow_to(room + most_records_in_order, 0)
  (rest, made_count) = sprint.run(@cells, @rolls, room, edit leg.jottings)
  leg.record_count = rest.record_count
  leg.end = rest.cells

  @is_finished = made_count > @records_left
  @cells = rest.cells
  @records_left -= rest.record_count
  @rolls.remove_range(0, rest.roll_count)
  @used_count += rest.roll_count
}

type Binder { storage: Storage = Storage.new(), next: Start, witness: Witness = Witness.new() }

// Shelves a leg as a volume, and tells the witness of its commits.
fn Binder.bind(edit self, leg: Leg) {
  jottings = leg.jottings[..leg.record_count]
  (bound, _) = parallel.both_complete(
    () => Volume.bind(@next, jottings),
    () => hear_commits(edit @witness, jottings),
  )

  @next = Start {
    lsn: u32(@next.lsn + bound.record_count),
    spell: u32(@next.spell + bound.spell_count),
    cells: leg.end,
  }

  @storage.shelve(bound)
}

fn hear_commits(edit witness: Witness, jottings: [Jotting]) {
  // Picking them out first saves a mispredicted branch for each.
  var commits = [Jotting(0); 1024]
  for part in jottings.chunks(commits.size) {
    var count = 0
    for jotting in part {
      commits[count] = jotting
      count += Int(volume.is_commit(jotting))
    }

    for commit in commits[..count] { witness.hear(playbook.committed_spell(commit)) }
  }
}

fn to_cells(dungeon: Dungeon) -> Cells {
  var cells: Cells = [0; cell_count]
  for index in 0..cell_count { cells[index] = u8(dungeon.cell(cell_at(index))) }
  cells
}
