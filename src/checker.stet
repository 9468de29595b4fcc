// Tries every blackout point in an adventure, and then every one in each recovery.
//
// A trial is a series of blackouts and then a recovery that's left in peace. It passes if that
// reaches the dungeon which the model gives for the spells that were announced as committed.
//
// Recovery depends on nothing but storage, so trials that leave the same storage share one run:
// - A blackout at a recovery's first write leaves storage as that recovery found it.
// - Once a torn record is trimmed, storage is as if the record had been lost. That's checked for
//   every tear, and recovery is trusted to carry on from there as if it had found it so.
//
// plain_checker.tests runs every trial separately, and has to give the same report.
import parallel
import ./audit { Audit, Problem, compare }
import ./cache { Capacity }
import ./mind { Mind }
import ./model { Witness }
import ./record { record_size }
import ./rehearsal { Rehearsal }
import ./script { Line }
import ./storage { Blackout, Fuse, Journal, NoJournal, Storage, Tear, Write }
import ./tally { Tally, add_to }

// Each level multiplies the trials by at least 16, so a deeper search could never be counted.
const max_depth = 20

pub type Depth = Int where 1 <= it <= max_depth

pub data Settings {
  capacity: Capacity,
  depth: Depth,      // The most blackouts in one trial.
  every_byte: Bool,  // Whether to tear records at every byte, or only at the usual three.
}

// How many of a torn record's bytes are right: only its first, half, and all but its last.
const usual_tears = [1, record_size / 2, record_size - 1]

// One blackout. If the run made no more writes than the fuse allowed, it came just after the end.
pub data Strike { fuse: Fuse, blackout: Blackout? }

pub data Flaw { strikes: List<Strike>, problem: Problem }

pub data Report {
  write_count: Size = 0,         // In the adventure, if nothing interrupts it.
  trial_counts: List<Int> = [],  // For one blackout, for two in a row, and so on.
  tally: Tally = Tally {},       // Of every trial's recoveries, including those that were shared.
}

// How many series of blackouts lead to some point: those of no blackouts, of one, and so on.
type Routes = [Int; max_depth + 1]

type Search {
  settings: Settings,
  tears: List<Tear>,
  storage: Storage = Storage.new(),
  witness: Witness = Witness.new(),
  strikes: List<Strike> = [],  // The shortest series of blackouts that leaves storage as it is.
  trial_counts: [Int; max_depth] = [0; max_depth],
  tally: Tally = Tally {},
  flaw: Flaw? = none,
}

// The adventure's writes are dealt out in turn to this many searches, which can run on any core.
const share_count = 8

// Fails with a Flaw, with TooManyToCount, or with a BadLine if the wizard refuses an order.
// `recover` is a parameter so that tests can show that faulty ones are caught.
pub fn check(
  lines: [Line],
  settings: Settings,
  recover: pure fn(edit Storage, Capacity, edit Rehearsal) -> Mind fails Blackout,
) -> Report {
  adventure = rehearsal.of_adventure(lines, settings.capacity)
  searches = parallel.filled_by(share_count, share => {
    var search = Search { settings, tears: tears(settings.every_byte) }
    with Journal = NoJournal {} {
      search.try_share(adventure, share, recover) catch Flaw(flaw) { search.flaw = flaw }
    }

    search
  })

  flaws = searches.filter_map(search => search.flaw)
  if flaws.min_by(flaw => flaw.strikes[0].fuse.writes_left) is some(earliest) { fail earliest }

  var report = Report {
    write_count: adventure.turns.size,
    trial_counts: List.filled(settings.depth, 0),
  }

  for search in searches {
    for level, edit count in report.trial_counts { add_to(edit count, search.trial_counts[level]) }
    report.tally.add(search.tally)
  }

  report
}

fn Search.try_share(
  edit self,
  adventure: Rehearsal,
  share: Int,
  recover: fn(edit Storage, Capacity, edit Rehearsal) -> Mind fails Blackout,
) {
  var starts: Routes = [0; max_depth + 1], audit = Audit.new(), heard_count = 0
  starts[0] = 1
  for index in 0..=adventure.turns.size {
    commit_count = adventure.turns.get(index)?.commit_count else adventure.commits.size
    for spell in adventure.commits[heard_count..commit_count] { @witness.hear(spell) }
    heard_count = commit_count

    if index % share_count == share { @follow(adventure, index, starts, audit, recover) }
    @advance(adventure, index, edit audit)
  }
}

fn tears(every_byte: Bool) -> List<Tear> {
  var all = List<Tear>()
  for kept in 1..record_size {
    if every_byte or usual_tears.has(kept) { all.extend([Tear.cut(kept), :smudged(kept)]) }
  }

  all
}

// Makes a run's next write, if it has one.
fn Search.advance(edit self, run: Rehearsal, index: Size, edit audit: Audit) {
  turn = run.turns.get(index) else return
  @storage.repeat(turn.written) catch _ { panic("a blackout needs a fuse") }
  audit.catch_up(@storage)
}

// Tries every trial in which a run is stopped after `index` writes, which storage has just made.
// `starts` counts the routes to the start of that run.
fn Search.follow(
  edit self,
  run: Rehearsal,
  index: Size,
  starts: Routes,
  audit: Audit,
  recover: fn(edit Storage, Capacity, edit Rehearsal) -> Mind fails Blackout,
) {
  blackout =
    run.turns.get(index).map(turn => Blackout { write: turn.written.label(), tear: :nothing })
  @strikes.push(Strike { fuse: Fuse { writes_left: index }, blackout })

  crashed = @storage.mark()
  var recovery = Rehearsal {}
  mind = recover(edit @storage, @settings.capacity, edit recovery) catch _ {
    panic("a blackout needs a fuse")
  }

  problem = compare(mind.peek(@storage), @witness.promised) else (copy audit).verdict(@storage)
  if problem is some(found) { fail Flaw { strikes: @strikes, problem: found } }
  @storage.rewind(crashed)

  arrivals = @count_trials(starts, @tear_count(run, index), recovery)
  if @strikes.size < @settings.depth {
    @try_tears(recovery, 0, recover)
    var further = copy audit
    for next in 1..=recovery.turns.size {
      @advance(recovery, next - 1, edit further)
      @follow(recovery, next, arrivals, further, recover)
    }

    @storage.rewind(crashed)
  }

  _ = @strikes.pop()
  @try_tears(run, index, recover)
}

// In how many ways a blackout can tear a run's next write.
fn Search.tear_count(self, run: Rehearsal, index: Size) -> Size {
  if run.turns.get(index)?.written is some(:record(_)) { @tears.size } else { 0 }
}

// If a run's next write is a record, tears it in every way. Recovery has to begin by trimming it,
// and that has to leave storage as it is now.
fn Search.try_tears(
  edit self,
  run: Rehearsal,
  index: Size,
  recover: fn(edit Storage, Capacity, edit Rehearsal) -> Mind fails Blackout,
) {
  some(:record(record)) = run.turns.get(index)?.written else return
  whole = @storage.mark()
  var ignored = Rehearsal {}
  for tear in @tears {
    var first_write: Write? = none
    @storage.fuse = Fuse { writes_left: 0, tear }
    @storage.append(record) catch _ {}
    @storage.fuse = Fuse { writes_left: 0 }
    _ = recover(edit @storage, @settings.capacity, edit ignored) catch struck {
      first_write = struck.write
    }

    if first_write == :trim {
      @storage.trim_torn_record() catch _ { panic("the fuse is spent") }
    }

    if first_write != :trim or @storage.mark() != whole {
      blackout = Blackout { write: :record(record.lsn), tear }
      strike = Strike { fuse: Fuse { writes_left: index, tear }, blackout }
      fail Flaw { strikes: @strikes + [strike], problem: :not_discarded(record.lsn) }
    }
  }
}

// Counts all the trials that end at this storage, with or without a torn record, and the
// interruptions of the recovery from it. Returns how many routes lead to that recovery.
fn Search.count_trials(edit self, starts: Routes, tear_count: Size, recovery: Rehearsal) -> Routes {
  // Interrupting a recovery means running it once for each write and tear, and once to its end.
  var attempt_count = 1, attempts = recovery.tally
  for index, turn in recovery.turns {
    attempt_count += 1 + @tear_count(recovery, index)
    attempts.add(turn.tally, 1 + @tear_count(recovery, index))
  }

  var arrivals: Routes = [0; max_depth + 1], torn = 0
  for blackouts in 1..=@settings.depth {
    // The last blackout stopped the run, or else this recovery: at its trim, which leaves the torn
    // record there, or at its first other write.
    (from_run, from_here) = (starts[blackouts - 1], arrivals[blackouts - 1])
    add_to(edit torn, from_run, tear_count)
    add_to(edit torn, from_here, @tear_count(recovery, 0))
    for count in [from_run, from_here, torn] { add_to(edit arrivals[blackouts], count) }

    add_to(edit @trial_counts[blackouts - 1], arrivals[blackouts])
    @tally.add(recovery.tally, arrivals[blackouts])
    add_to(edit @tally.torn, torn)
    if blackouts < @settings.depth {
      @tally.add(attempts, arrivals[blackouts])
      add_to(edit @tally.torn, torn, attempt_count + 1)  // One more attempt is stopped at the trim.
    }
  }

  arrivals
}
