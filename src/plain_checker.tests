// The checker with no shortcuts: every trial lights a real fuse, and runs a recovery of its own.
// Tests compare the real checker with it, so don't let the two share code.
import ./adventure { Adventure }
import ./audit { Problem }
import ./cache { Capacity }
import ./checker { Flaw, Report, Settings, Strike }
import ./dungeon { Cell, Dungeon, Place, Slot }
import ./events { Watcher }
import ./mind { Mind }
import ./model { Witness }
import ./orders { Refusal }
import ./record { Lsn, SpellId, record_size }
import ./script { BadLine, Line }
import ./storage { Blackout, Fuse, Storage, Tear }

// How many of a torn record's bytes are right: only its first, half, and all but its last.
const usual_tears = [1, record_size / 2, record_size - 1]

type Search {
  settings: Settings,
  strikes: List<Strike> = [],
  report: Report = Report {},
  flaws: List<Flaw> = [],  // With a rule skipped, it finds them all and then picks the simplest.
}

// It leaves the tally to its caller's Watcher, which mustn't count `recover_from_sequel`.
pub fn check(
  lines: [Line],
  settings: Settings,
  recover: fn(edit Storage, Capacity) -> Mind fails Blackout,
  recover_from_sequel: fn(edit Storage, Capacity) -> Mind fails Blackout,
) -> Report {
  var search = Search { settings }
  write_count = at_every_write(settings, fuse => {
    var adventure = Adventure.new(settings.capacity, settings.skipped), witness = Witness.new()
    adventure.storage.fuse = fuse
    blackout = with Watcher = edit witness { play_adventure(edit adventure, lines) }
    search.follow(
      Strike { fuse, blackout },
      adventure.storage,
      witness,
      recover,
      recover_from_sequel,
    )
    blackout
  })

  if search.flaws.min_by(flaw => complexity(flaw.strikes)) is some(simplest) { fail simplest }
  Report { ..search.report, write_count }
}

fn complexity(strikes: [Strike]) -> (Int, List<(Bool, Int)>, List<Bool>) {
  (
    strikes.size,
    strikes.map(strike => (strike.is_in_sequel, Int(strike.fuse.writes_left))),
    strikes.map(strike => strike.fuse.tear is not :nothing),
  )
}

pub fn play_adventure(edit adventure: Adventure, lines: [Line]) -> Blackout? {
  for Line { number, order } in lines {
    adventure.obey(order) catch failure {
      match failure {
        Blackout(blackout) => return blackout
        Refusal(refusal) => fail BadLine { number, refusal }
      }
    }
  }

  none
}

// Calls `run` with a longer and longer fuse, until it gets to its end, and returns how many writes
// that took. Where the write is a record's, it's run again for each way to tear it.
fn at_every_write<E>(settings: Settings, run: fn(Fuse) -> Blackout? fails E) -> Size {
  var writes_left: Size = 0
  while run(Fuse { writes_left }) is some(blackout) {
    if blackout.write is :record(_) {
      for kept in 1..record_size {
        if not settings.every_byte and not usual_tears.has(kept) { continue }
        for tear in [Tear.cut(kept), :smudged(kept)] { _ = run(Fuse { writes_left, tear }) }
      }
    }

    writes_left += 1
  }

  writes_left
}

// Recovers from the storage that a strike left: once in peace, and then interrupted at each write.
fn Search.follow(
  edit self,
  strike: Strike,
  crashed: Storage,
  witness: Witness,
  recover: fn(edit Storage, Capacity) -> Mind fails Blackout,
  recover_from_sequel: fn(edit Storage, Capacity) -> Mind fails Blackout,
) {
  settings = @settings
  @strikes.push(strike)
  @report.trial_counts.grow_to(@strikes.size, 0)
  @report.trial_counts[@strikes.size - 1] += 1

  outcome = @judge(crashed, witness.promised, recover)
  if outcome is some((recovered, mind)) and @strikes.size < settings.depth {
    _ = at_every_write(settings, fuse => {
      var again = copy crashed, blackout: Blackout? = none
      again.fuse = fuse
      _ = recover(edit again, settings.capacity) catch struck { blackout = struck }
      @follow(Strike { fuse, blackout }, again, witness, recover, recover_from_sequel)
      blackout
    })

    _ = at_every_write(settings, fuse => {
      var adventure = Adventure.resume(recovered, mind), heard = copy witness
      adventure.storage.fuse = fuse
      blackout = with Watcher = edit heard { play_sequel(edit adventure) }
      @strikes.push(Strike { fuse, blackout, is_in_sequel: true })
      _ = @judge(adventure.storage, heard.promised, recover_from_sequel)
      _ = @strikes.pop()
      @report.sequel_count += 1
      blackout
    })
  }

  _ = @strikes.pop()
}

fn play_sequel(edit adventure: Adventure) -> Blackout? {
  for line in script.sequel {
    adventure.obey(line.order) catch failure {
      if failure is Blackout(blackout) { return blackout }
    }
  }

  none
}

// Recovers in peace, and returns the outcome if it's right.
fn Search.judge(
  edit self,
  crashed: Storage,
  promised: Dungeon,
  recover: fn(edit Storage, Capacity) -> Mind fails Blackout,
) -> (Storage, Mind)? {
  var storage = copy crashed
  storage.fuse = none
  mind = recover(edit storage, @settings.capacity) catch _ { panic("a blackout needs a fuse") }
  wrong_cell = compare(mind.peek(storage), promised)
  if @settings.skipped is none {
    problem = wrong_cell else audit(storage)
    if problem is some(found) { fail Flaw { strikes: @strikes, problem: found } }
  } else if wrong_cell is some(problem) {
    @flaws.push(Flaw { strikes: @strikes, problem })
    return none
  }

  (storage, mind)
}

fn compare(found: Dungeon, promised: Dungeon) -> Problem? {
  for place in Place.all {
    for slot in Slot.all {
      cell = Cell { place, slot }
      if found.cell(cell) != promised.cell(cell) {
        return :wrong_cell(cell, found.cell(cell), promised.cell(cell))
      }
    }
  }

  none
}

// Reads the whole notebook, to see that every spell either committed with all of its changes, or
// ended after each had been undone exactly once. Undoing twice wouldn't show in the dungeon.
pub fn audit(storage: Storage) -> Problem? {
  var standing = Map<Lsn, SpellId>(), unfinished = Set<SpellId>()
  for number in 1..=storage.notebook_size().ceil_div(record_size) {
    lsn = u32(number)
    record = storage.read_record(lsn) else return :unreadable(lsn)
    match record.entry {
      :begin(spell, _, _) => _ = unfinished.add(spell)
      :change(change) => standing[lsn] = change.spell
      :compensation(compensation) => if standing.swap_remove(compensation.undone) is none {
        return :wrongly_undone(compensation.undone)
      }
      :commit(spell) => {
        standing.retain((_, owner) => owner != spell)
        _ = unfinished.swap_remove(spell)
      }
      :end(spell) => {
        if standing.any((_, owner) => owner == spell) { return :not_undone(spell) }
        _ = unfinished.swap_remove(spell)
      }
      :checkpoint(_) | :under_way(_, _) | :dirty(_, _) | :checkpoint_end => {}
    }
  }

  :not_undone(try unfinished.keys().first())
}
