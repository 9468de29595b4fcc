// Runs several spells together, a step at a time.
//
// A spell locks each cell as it first touches it, and keeps its locks until it has committed or
// been rolled back (strict two-phase locking). So no spell sees another's unfinished work, and
// undoing one never disturbs another, even on a page that they share.
import ./alone { after_spell, after_steps, has_touched, is_on_map }
import ./dungeon { Cell, Place, place_count, slot_count }
import ./events { Watcher }
import ./history { replay }
import ./ledger { is_as_it_was, is_going_forward, latest, loan, only_changed, only_undid, settled }
import ./mind { Mind, memory_is_promised }
import ./record { Entry, SpellId }
import ./spells { Hitch, Hold, Spell, Step }
import ./storage { Storage, is_undisturbed }

part proofs/wizard

// A spell that's under way.
pub data Casting { id: SpellId, spell: Spell, steps: List<Step>, done: Size = 0, carried: u32 = 0 }

// Returns none if all that's left is to commit.
pub fn Casting.next_step(self) -> Step? { @steps.get(@done) }

// A blackout loses all of this. After a method fails with one, the Wizard has to be thrown away.
pub type Wizard {
  pub readonly mind: Mind,
  pub readonly castings: List<Casting> = [],  // Oldest first.
  locks: [[SpellId?; slot_count]; place_count] = [[none; slot_count]; place_count],
}

pub type Progress = stepped | waiting | over

pub spec fn Wizard.is_sound(self, storage: Storage) -> Bool {
  @mind.is_sound(storage) and storage.is_unharmed() and @is_isolated(@mind.log(storage))
}

// Some spell has been committed so far, and the player has been told.
pub spec fn has_committed() -> Bool { Wizard.commit returned _ }

// The locks keep the spells that are under way from seeing or disturbing each other's work.
spec fn Wizard.is_isolated(self, log: [Entry]) -> Bool {
  opaque

  @has_own_spells(log)
    and @has_own_locks(log)
    and every casting in @castings { @is_as_if_alone(casting, log) }
}

// His spells are the notebook's unfinished ones, oldest first.
spec fn Wizard.has_own_spells(self, log: [Entry]) -> Bool {
  (every later, casting in @castings {
    casting.id < @mind.next_spell
      and every earlier in 0..later { @castings[earlier].id < casting.id }
  })
    and every id: SpellId {
      latest(log, id) == 0 or any casting in @castings { casting.id == id }
    }
}

// An unfinished change is under its spell's lock, and no lock outlives its spell.
spec fn Wizard.has_own_locks(self, log: [Entry]) -> Bool {
  every cell: Cell {
    (if loan(log, cell) is some(held) { @holder(cell) == held.spell })
      and (if @holder(cell) is some(id) { latest(log, id) > 0 })
  }
}

// The spell has locked each cell that it has touched, and has done what it would have done if it
// had begun after the latest commit, with no other spell under way.
spec fn Wizard.is_as_if_alone(self, casting: Casting, log: [Entry]) -> Bool {
  opaque

  Casting { id, spell, steps, done, carried } = casting
  midway = after_steps(settled(log), steps, done) else return false
  is_going_forward(log, id)
    and is_on_map(spell)
    and steps == spell.steps()
    and done <= steps.size
    and carried == midway.carried
    and (every index in 0..done { @holder(steps[index].cell) == id })
    and every cell: Cell {
      if @holder(cell) == id {
        has_touched(steps, steps.size, cell) and replay(log).cell(cell) == midway.dungeon.cell(cell)
      }
    }
}

pub fn Wizard.new(take mind: Mind) -> Wizard {
  require mind.under_way.is_empty()
  claim every storage: Storage {
    if mind.is_sound(storage) and storage.is_unharmed() { result.is_sound(storage) }
  }

  claim identical(result.mind, mind) and result.castings.is_empty()

  wizard = Wizard { mind }
  prove every storage: Storage {
    if wizard.mind.is_sound(storage) { wizard.is_isolated(wizard.mind.log(storage)) }
  } by {
    begins_isolated(wizard, storage)
  }

  wizard
}

pub fn Wizard.holder(self, cell: Cell) -> SpellId? { @locks[Int(cell.place)][Int(cell.slot)] }

pub fn Wizard.begin(edit self, spell: Spell) -> SpellId {
  claim every storage: Storage {
    if (old self).is_sound(storage) and is_on_map(spell) { @is_sound(storage) }
  }

  (name, place) = spell.label()
  id = @mind.begin(name, place)
  @castings.push(Casting { id, spell, steps: spell.steps() })
  prove every storage: Storage {
    if (old self).is_sound(storage) and is_on_map(spell) { @is_sound(storage) }
  } by {
    beginning_isolates(old self, self, (old self).mind.log(storage), spell, :begin(id, name, place))
  }

  id
}

// Takes a spell's next step, or commits it if it has taken them all.
pub fn Wizard.advance(edit self, edit storage: Storage, id: SpellId) -> Progress {
  // The player is only told of a commit that has reached storage, unless that rule is skipped.
  claim before Watcher.see(event) {
    if event is :committed(announced, _) { Mind.commit(spell: announced) returned _ }
  }

  spec was_sound = old @is_sound(storage)
  claim if was_sound { storage.is_unharmed() and (fails or @is_sound(storage)) }

  // A commit is announced, and adds the whole spell to what's promised, as if it had been cast
  // alone just then. No other step, wait, fizzle or blackout adds anything.
  claim if was_sound {
    if succeeds
        and old @castings.first_where(it => it.id == id) is some(casting)
        and casting.next_step() is none {
      after_spell(old storage.promised(), casting.spell)?.dungeon == storage.promised()
        and Wizard.commit returned _
    } else {
      storage.promised() == old storage.promised()
    }
  }

  claim if succeeds { is_undisturbed() }

  index = @position(id)

  Step { cell, action } = @castings[index].next_step() else {
    @commit(edit storage, index)
    return :over
  }

  if @blocker(id) is some(holder) {
    Watcher.see(:waiting(id, cell, holder))
    if not @is_deadlocked(id) { return :waiting }
    @cancel(edit storage, id, :deadlock)
    return :over
  }

  @locks[Int(cell.place)][Int(cell.slot)] = id
  prove if was_sound { @is_isolated(@mind.log(storage)) } by {
    locking_isolates(old self, self, @mind.log(storage), index, cell)
  }

  @take_step(edit storage, index, Step { cell, action })
}

inline fn Wizard.take_step(edit self, edit storage: Storage, index: Size, step: Step) -> Progress {
  spec log = old @mind.log(storage)
  spec was_sound = old (@is_sound(storage) and @is_ready(index, step))
  claim if was_sound {
    storage.keeps_promise(old storage) and (fails or @is_sound(storage))
  }

  claim if succeeds { is_undisturbed() }

  Step { cell, action } = step
  Casting { id, carried, .. } = @castings[index]
  value = @mind.read(edit storage, cell)
  prove if was_sound { @is_isolated(log) } by { stays_isolated(old self, self, log, log) }
  hold = action.perform(Hold { value, carried }) catch hitch {
    @cancel(edit storage, id, hitch)
    return :over
  }

  if hold.value == value { Watcher.see(:checked(id, cell, value)) }
  prove if was_sound {
    is_going_forward(log, id) and (loan(log, cell)?.spell else id) == id
  }

  @mind.change(edit storage, id, cell, hold.value)
  @castings[index].carried = hold.carried
  @castings[index].done += 1
  prove if was_sound { @is_isolated(@mind.log(storage)) } by {
    memory_is_promised(old @mind, old storage)
    stepping_isolates(old self, self, log, @mind.log(storage), index, step, hold)
  }

  :stepped
}

// Advances a spell until it's over or has to wait.
pub fn Wizard.finish(edit self, edit storage: Storage, id: SpellId) -> Progress {
  claim if old @is_sound(storage) { storage.is_unharmed() and (fails or @is_sound(storage)) }
  claim if old @is_sound(storage) {
    storage.promised() == old storage.promised() or has_committed()
  }

  claim if succeeds { is_undisturbed() }

  loop {
    invariant if old @is_sound(storage) { @is_sound(storage) }
    invariant if old @is_sound(storage) {
      storage.promised() == old storage.promised() or has_committed()
    }

    progress = @advance(edit storage, id)
    if progress is not :stepped { return progress }
  }
}

pub fn Wizard.cancel(edit self, edit storage: Storage, id: SpellId, hitch: Hitch) {
  spec was_sound = old @is_sound(storage)
  claim if was_sound {
    storage.keeps_promise(old storage) and (fails or @is_sound(storage))
  }

  claim if succeeds { is_undisturbed() }

  Watcher.see(:fizzled(id, hitch))
  @mind.roll_back(edit storage, [id])
  index = @position(id)
  @release(index)
  prove if was_sound { @is_isolated(@mind.log(storage)) } by {
    ledger.links_hold(@mind.log(storage))
    undoing_isolates(old self, self, old @mind.log(storage), @mind.log(storage), index)
  }
}

fn Wizard.commit(edit self, edit storage: Storage, index: Size) {
  require index < @castings.size

  spec casting = old @castings[index]
  spec was_sound = old @is_sound(storage) and casting.next_step() is none
  claim if was_sound and fails { storage.keeps_promise(old storage) }
  claim if was_sound and succeeds {
    @is_sound(storage)
      and after_spell(old storage.promised(), casting.spell)?.dungeon == storage.promised()
  }

  // The player is told of it.
  claim if succeeds {
    last Watcher.see(event) returned _ and event == :committed(casting.id, casting.spell)
  }

  claim if succeeds { is_undisturbed() }

  Casting { id, spell, .. } = @castings[index]
  @mind.commit(edit storage, id)
  @release(index)
  prove if was_sound {
    @is_sound(storage) and after_spell(old storage.promised(), spell)?.dungeon == storage.promised()
  } by {
    memory_is_promised(old @mind, old storage)
    committing_isolates(old self, self, old @mind.log(storage), index)
  }

  Watcher.see(:committed(id, spell))
}

// Forgets a spell that's over, and frees its locks.
fn Wizard.release(edit self, index: Size) {
  claim @has_released(old self, index) and identical(@mind, old @mind)

  Casting { id, steps, .. } = @castings.remove(index)
  for Step { cell, .. } in steps {
    if @holder(cell) == id { @locks[Int(cell.place)][Int(cell.slot)] = none }
  }
}

pub fn Wizard.flush(edit self, edit storage: Storage, only: Place?) {
  claim every place: Place {
    if only is none or only == place {
      fails or @mind.cache.has_flushed(storage, old @mind.cache, old storage, place)
    } else {
      @mind.cache.has_spared(storage, old @mind.cache, old storage, place)
    }
  }

  claim if succeeds { @mind.peek(storage) == old @mind.peek(storage) }

  spec was_sound = old @is_sound(storage)
  claim if was_sound {
    storage.keeps_promise(old storage) and (fails or @is_sound(storage))
  }

  claim if succeeds { is_undisturbed() }

  @mind.flush(edit storage, only)

  // No record or lock has changed, so the spells are kept apart as they were.
  prove if was_sound { @is_isolated(@mind.log(storage)) } by {
    stays_isolated(old self, self, old @mind.log(storage), @mind.log(storage))
  }
}

pub fn Wizard.checkpoint(edit self, edit storage: Storage) {
  spec was_sound = old @is_sound(storage)
  claim if was_sound {
    storage.keeps_promise(old storage) and (fails or @is_sound(storage))
  }

  claim if succeeds { is_undisturbed() }

  @mind.checkpoint(edit storage)
  prove if was_sound { @is_isolated(@mind.log(storage)) } by {
    stays_isolated(old self, self, old @mind.log(storage), @mind.log(storage))
  }
}

// Returns the other spell that holds the cell which this one needs next.
pub fn Wizard.blocker(self, id: SpellId) -> SpellId? {
  step = try @castings[@position(id)].next_step()
  holder = try @holder(step.cell)
  if holder == id { none } else { holder }
}

// Whether following who waits for whom leads back to this spell. Each spell on such a cycle holds a
// cell, so it can't be longer than there are cells.
fn Wizard.is_deadlocked(self, id: SpellId) -> Bool {
  var waiter = id
  for _ in 0..place_count * slot_count {
    waiter = @blocker(waiter) else return false
    if waiter == id { return true }
  }

  false
}

fn Wizard.position(self, id: SpellId) -> Int {
  index = @castings.partition_point(casting => casting.id < id)
  if @castings.get(index)?.id != id { panic("spell {id} isn't under way") }
  index
}
