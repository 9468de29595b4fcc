// Tries every blackout point in an adventure, and then every one in each recovery.
//
// A trial is a series of blackouts and then a recovery that's left in peace. It passes if that
// reaches the dungeon which the model gives for the spells that were announced as committed.
// After each recovery that leaves room for another blackout, the wizard also plays a short sequel,
// which is stopped at every write in its turn.
//
// Recovery depends on nothing but storage, so trials that leave the same storage share one run:
// - A blackout at a recovery's first write leaves storage as that recovery found it.
// - Recovery is run to its end from every tear. It has to trim the record, and then make the same
//   writes and end with the same mind as if the record had been lost. Only then do the two share
//   their interruptions.
//
// plain_checker.tests runs every trial separately, and has to give the same report.
import parallel
import ./audit { Audit, Problem, compare }
import ./cache { Capacity }
import ./mind { Mind }
import ./model { Witness }
import ./record { Record, record_size }
import ./rehearsal { Rehearsal }
import ./rule { Rule }
import ./script { Line }
import ./storage { Blackout, Fuse, Journal, Mark, NoJournal, Storage, Tear, in_peace }
import ./tally { Count, Tally }

// Only a search with a rule skipped is allowed this deep, as it stops at its first flaw.
const max_depth = 20

pub type Depth = Int where 1 <= it <= max_depth

pub data Settings {
  capacity: Capacity,
  depth: Depth,      // The most blackouts in one trial.
  every_byte: Bool,  // Whether to tear records at every byte, or only at the usual three.
  skipped: Rule? = none,
}

pub data TooManyToCount {}

// The deepest searches that are counted. One level more, and even an empty adventure has over 2^63
// trials. A Count holds far more, but it needs that room: up to here, a run of recovery stands for
// under 2^64 trials, so we know before the first trial that no total can overflow (see tally.stet).
const deepest_counted = 15
const deepest_counted_at_every_byte = 9

fn Settings.is_too_deep(self) -> Bool {
  deepest = if @every_byte { deepest_counted_at_every_byte } else { deepest_counted }
  @skipped is none and @depth > deepest
}

// How many of a torn record's bytes are right: only its first, half, and all but its last.
const usual_tears = [1, record_size / 2, record_size - 1]

// One blackout. If the run made no more writes than the fuse allowed, it came just after the end.
pub data Strike { fuse: Fuse, blackout: Blackout?, is_in_sequel: Bool = false }

pub data Flaw { strikes: List<Strike>, problem: Problem }

pub data Report {
  write_count: Size = 0,           // In the adventure, if nothing interrupts it.
  trial_counts: List<Count> = [],  // For one blackout, for two in a row, and so on.
  tally: Tally = Tally {},         // Of those trials' recoveries, including any that were shared.
  sequel_count: Count = 0,         // Further trials, whose last blackout is in the sequel.
}

// A route is a series of blackouts. This counts those that lead to some point, by their length.
type Routes = [Count; max_depth + 1]

const no_routes: Routes = [0; max_depth + 1]

// The routes that lead to one recovery, and those of them that leave it a torn record to trim.
data Arrivals { all: Routes = no_routes, torn: Routes = no_routes }

// The recovery that's on trial. It's a parameter so that tests can show that faulty ones are
// caught.
type Recover = pure fn(edit Storage, Capacity, edit Rehearsal) -> Mind fails Blackout

// A recovery that was left in peace, and what it ended with.
data Waking { run: Rehearsal, mind: Mind, end: Mark }

// What a recovery is judged by. Both have followed the writes and commits that led to its storage.
data Judge { witness: Witness, audit: Audit }

type Search {
  settings: Settings,
  tears: List<Tear>,
  storage: Storage,
  strikes: List<Strike> = [],  // The shortest series of blackouts that leaves storage as it is.
  trial_counts: [Count; max_depth] = [0; max_depth],
  tally: Tally = Tally {},
  sequel_count: Count = 0,
  flaw: Flaw? = none,
}

// The adventure's writes are dealt out in turn to this many searches, which can run on any core.
const share_count = 8

// Fails with a Flaw, with TooManyToCount, or with a BadLine if the wizard refuses an order.
pub fn check(lines: [Line], settings: Settings, recover: Recover) -> Report {
  // It never refuses to count once it has begun its trials, and only refuses at these depths.
  claim if fails TooManyToCount(_) {
    try_all never called
      and settings.skipped is none
      and (settings.depth >= 16 or (settings.every_byte and settings.depth >= 10))
  }

  adventure = rehearsal.of_adventure(lines, settings.capacity, settings.skipped)
  if settings.is_too_deep() { fail TooManyToCount {} }

  // A learner is shown a flaw with as few blackouts as there can be.
  if settings.skipped is not none {
    for depth in 1..settings.depth {
      _ = try_all(adventure, Settings { ..settings, depth }, recover)
    }
  }

  try_all(adventure, settings, recover)
}

// Of several flaws, it fails with the one whose first blackout is earliest, then its second, and so
// on. A recovery comes before its sequel, and a lost record before a torn one.
fn try_all(adventure: Rehearsal, settings: Settings, recover: Recover) -> Report {
  searches = parallel.filled_by(share_count, share => {
    var search = Search {
      settings,
      tears: tears(settings.every_byte),
      storage: Storage.new(settings.skipped),
    }

    with Journal = NoJournal {} {
      search.try_share(adventure, share, recover) catch Flaw(flaw) { search.flaw = flaw }
    }

    search
  })

  flaws = searches.filter_map(search => search.flaw)
  if flaws.min_by(flaw => flaw.strikes[0].fuse.writes_left) is some(earliest) { fail earliest }

  var report = Report {
    write_count: adventure.turns.size,
    trial_counts: List.filled(settings.depth, 0),
  }

  for search in searches {
    for level, edit count in report.trial_counts { count += search.trial_counts[level] }
    report.tally.add(search.tally)
    report.sequel_count += search.sequel_count
  }

  report
}

fn Search.try_share(edit self, adventure: Rehearsal, share: Int, recover: Recover) {
  var starts = no_routes, judge = Judge { witness: Witness.new(), audit: Audit.new() }
  starts[0] = 1  // The adventure is reached in one way, with no blackout.
  for index in 0..=adventure.turns.size {
    for spell in adventure.commits_after(index) { judge.witness.hear(spell) }
    if index % share_count == share { @follow(adventure, index, starts, judge, recover) }
    @advance(adventure, index, edit judge)
  }
}

fn tears(every_byte: Bool) -> List<Tear> {
  var all = List<Tear>()
  for kept in 1..record_size {
    if every_byte or usual_tears.has(kept) { all.extend([Tear.cut(kept), :smudged(kept)]) }
  }

  all
}

// Makes a run's next write, if it has one.
fn Search.advance(edit self, run: Rehearsal, index: Size, edit judge: Judge) {
  turn = run.turns.get(index) else return
  in_peace(() => @storage.repeat(turn.written))
  judge.audit.catch_up(@storage)
}

// Explores what comes after one more blackout, and then takes back that blackout and every write.
inline fn Search.branch<T>(
  edit self,
  strike: Strike,
  explore: fn(edit Search) -> T fails Flaw,
) -> T {
  before = @storage.mark()
  @strikes.push(strike)
  found = explore(edit self)
  _ = @strikes.pop()
  @storage.rewind(before)
  found
}

fn Search.flaw_of(self, problem: Problem) -> Flaw { Flaw { strikes: @strikes, problem } }

// Tries every trial in which a run is stopped after `index` writes, which storage has just made.
// `starts` counts the routes to the start of that run.
fn Search.follow(
  edit self,
  run: Rehearsal,
  index: Size,
  starts: Routes,
  judge: Judge,
  recover: Recover,
) {
  lost = @try_loss(run, index, judge, recover)
  arrivals = @find_arrivals(starts, @tear_count(run, index), @tear_count(lost.run, 0))
  @count_trials(arrivals, lost.run)
  if @strikes.size + 1 < @settings.depth {
    @count_attempts(arrivals, lost.run)
    @branch(strike_at(run, index, :nothing), (edit search) => {
      search.interrupt(lost, arrivals.all, judge, recover)
    })
  }

  @try_tears(run, index, lost, judge, recover)
}

// Tries one more blackout at each write of a recovery, and then of its sequel. `arrivals` counts
// the routes to that recovery.
fn Search.interrupt(edit self, waking: Waking, arrivals: Routes, judge: Judge, recover: Recover) {
  // Losing its first write leaves storage as it is, so only the tears of that one are new.
  @try_tears(waking.run, 0, waking, judge, recover)
  var further = copy judge
  for index in 1..=waking.run.turns.size {
    @advance(waking.run, index - 1, edit further)
    @follow(waking.run, index, arrivals, further, recover)
  }

  @play_on(waking.mind, arrivals, edit further, recover)
}

// Plays the sequel from the end of a recovery, and tries one more blackout at each of its writes.
fn Search.play_on(edit self, mind: Mind, arrivals: Routes, edit judge: Judge, recover: Recover) {
  sequel = rehearsal.of_sequel(edit @storage, mind)
  var trial_count = 0
  for index in 0..=sequel.turns.size {
    for spell in sequel.commits_after(index) { judge.witness.hear(spell) }
    lost = @try_loss(sequel, index, judge, recover)
    @try_tears(sequel, index, lost, judge, recover)
    trial_count += 1 + @tear_count(sequel, index)
    @advance(sequel, index, edit judge)
  }

  @sequel_count += @with_room_for_more(arrivals) * trial_count
}

// Stops a run with nothing left of its next write, recovers in peace, and judges the outcome.
fn Search.try_loss(
  edit self,
  run: Rehearsal,
  index: Size,
  judge: Judge,
  recover: Recover,
) -> Waking {
  @branch(strike_at(run, index, :nothing), (edit search) => {
    waking = search.wake(recover)
    search.examine(waking.mind, judge)
    waking
  })
}

fn strike_at(run: Rehearsal, index: Size, tear: Tear) -> Strike {
  blackout = run.turns.get(index).map(turn => Blackout { write: turn.written.label(), tear })
  Strike { fuse: Fuse { writes_left: index, tear }, blackout, is_in_sequel: run.is_sequel }
}

fn Search.wake(edit self, recover: Recover) -> Waking {
  var run = Rehearsal {}
  mind = in_peace(() => recover(edit @storage, @settings.capacity, edit run))
  Waking { run, mind, end: @storage.mark() }
}

// Fails unless the recovery that has just ended was right.
fn Search.examine(self, mind: Mind, judge: Judge) {
  claim if succeeds { mind.peek(@storage) == judge.witness.promised }

  var problem = compare(mind.peek(@storage), judge.witness.promised)

  // With a rule skipped, only the dungeon is judged, as it is in the game.
  if problem is none and @settings.skipped is none {
    problem = (copy judge.audit).verdict(@storage)
  }

  if problem is some(found) { fail @flaw_of(found) }
}

// In how many ways a blackout can tear a run's next write.
fn Search.tear_count(self, run: Rehearsal, index: Size) -> Size {
  if run.turns.get(index)?.written is some(:record(_)) { @tears.size } else { 0 }
}

// If a run's next write is a record, tears it in every way, and recovers from each. `lost` is the
// recovery from storage as it is now, without that record.
fn Search.try_tears(
  edit self,
  run: Rehearsal,
  index: Size,
  lost: Waking,
  judge: Judge,
  recover: Recover,
) {
  some(:record(record)) = run.turns.get(index)?.written else return
  for number in 0..@tears.size {
    tear = @tears[number]

    // Each of these tears the record afresh. A blackout just after the trim shares the trials of
    // `lost`, but a recovery runs on past its trim, so it can't show what the trim alone leaves.
    @branch(strike_at(run, index, tear), (edit search) => {
      search.try_trim(record, tear)
      search.try_torn_recovery(record, tear, lost, judge, recover)
    })
  }
}

// Fails unless tearing a record and then trimming it leaves storage just as it was.
fn Search.try_trim(edit self, record: Record, tear: Tear) {
  whole = @storage.mark()
  append_torn(edit @storage, record, tear)
  in_peace(() => @storage.trim_torn_record())
  if @storage.mark() != whole { fail @flaw_of(:not_discarded(record.lsn)) }
}

// Fails unless the recovery from a torn record trims it first, and then does just what `lost` did.
fn Search.try_torn_recovery(
  edit self,
  record: Record,
  tear: Tear,
  lost: Waking,
  judge: Judge,
  recover: Recover,
) {
  append_torn(edit @storage, record, tear)
  torn = @wake(recover)
  if torn.run.turns.first()?.written != :trim { fail @flaw_of(:not_discarded(record.lsn)) }
  if not is_alike(torn, lost) {
    @examine(torn.mind, judge)
    fail @flaw_of(:strayed(record.lsn))
  }
}

fn append_torn(edit storage: Storage, record: Record, tear: Tear) {
  storage.fuse = Fuse { writes_left: 0, tear }
  storage.append(record) catch _ {}
}

// Whether one recovery made the other's writes after its own first, and they ended the same.
fn is_alike(torn: Waking, lost: Waking) -> Bool {
  if torn.run.turns.size != lost.run.turns.size + 1 { return false }
  for index, turn in lost.run.turns {
    if torn.run.turns[index + 1].written != turn.written { return false }
  }

  torn.mind == lost.mind and torn.end == lost.end
}

// Counts the routes to the recovery from storage as it is now. `starts` counts those to the run
// that was stopped here. Its next write can be torn in `run_tears` ways, and the recovery's first,
// apart from any trim, in `recovery_tears`.
fn Search.find_arrivals(self, starts: Routes, run_tears: Size, recovery_tears: Size) -> Arrivals {
  var arrivals = Arrivals {}
  for length in 1..=@settings.depth {
    // A route is a shorter one and then a blackout, at one of the three writes that lead here.
    at_runs_write = starts[length - 1]
    at_recoverys_first_write = arrivals.all[length - 1]
    at_trim = arrivals.torn[length - 1]

    // The first two are lost in one way, or torn in several. A lost trim leaves the record torn.
    lost = at_runs_write + at_recoverys_first_write
    torn = at_runs_write * run_tears + at_recoverys_first_write * recovery_tears + at_trim
    arrivals.all[length] = lost + torn
    arrivals.torn[length] = torn
  }

  arrivals
}

// Each route to a recovery is a trial, in which that recovery is left in peace.
fn Search.count_trials(edit self, arrivals: Arrivals, recovery: Rehearsal) {
  for length in 1..=@settings.depth {
    @trial_counts[length - 1] += arrivals.all[length]
    @tally.add(recovery.tally, arrivals.all[length])
    @tally.torn += arrivals.torn[length]
  }
}

// Tallies what a recovery does in the attempts that a further blackout stops. There's one for each
// way to lose or tear each of its writes, and one that's stopped after its end.
fn Search.count_attempts(edit self, arrivals: Arrivals, recovery: Rehearsal) {
  var attempt_count = 1, work = recovery.tally
  for index, turn in recovery.turns {
    ways = 1 + @tear_count(recovery, index)
    attempt_count += ways
    work.add(turn.tally, ways)
  }

  @tally.add(work, @with_room_for_more(arrivals.all))

  // If there's a torn record they all find it, and so does one more that's stopped at the trim.
  @tally.torn += @with_room_for_more(arrivals.torn) * (attempt_count + 1)
}

// How many of these routes are short enough for another blackout.
fn Search.with_room_for_more(self, routes: Routes) -> Count { routes[..@settings.depth].sum() }
