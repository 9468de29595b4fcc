// Runs several spells together, a step at a time.
//
// A spell locks each cell as it first touches it, and keeps its locks until it has committed or
// been rolled back (strict two-phase locking). So no spell sees another's unfinished work, and
// undoing one never disturbs another, even on a page that they share.
import ./dungeon { Cell, place_count, slot_count }
import ./events { Watcher }
import ./mind { Mind }
import ./record { SpellId }
import ./spells { Hitch, Hold, Spell, Step }
import ./storage { Storage, is_undisturbed }

// A spell that's under way.
pub data Casting { id: SpellId, spell: Spell, steps: List<Step>, done: Size = 0, carried: u32 = 0 }

// Returns none if all that's left is to commit.
pub fn Casting.next_step(self) -> Step? { @steps.get(@done) }

// A blackout loses all of this. After a method fails with one, the Wizard has to be thrown away.
pub type Wizard {
  pub mind: Mind,
  pub readonly castings: List<Casting> = [],  // Oldest first.
  locks: [[SpellId?; slot_count]; place_count] = [[none; slot_count]; place_count],
}

pub type Progress = stepped | waiting | over

pub fn Wizard.new(take mind: Mind) -> Wizard {
  require mind.under_way.is_empty()

  Wizard { mind }
}

pub fn Wizard.holder(self, cell: Cell) -> SpellId? { @locks[Int(cell.place)][Int(cell.slot)] }

pub fn Wizard.begin(edit self, spell: Spell) -> SpellId {
  (name, place) = spell.label()
  id = @mind.begin(name, place)
  @castings.push(Casting { id, spell, steps: spell.steps() })
  id
}

// Takes a spell's next step, or commits it if it has taken them all.
pub fn Wizard.advance(edit self, edit storage: Storage, id: SpellId) -> Progress {
  claim if succeeds { is_undisturbed() }

  // The player is only told of a commit that has reached storage.
  claim before Watcher.see(event) {
    if event is :committed(announced, _) { Mind.commit(spell: announced) returned _ }
  }

  index = @position(id)
  Step { cell, action } = @castings[index].next_step() else {
    @commit(edit storage, id)
    return :over
  }

  if @blocker(id) is some(holder) {
    Watcher.see(:waiting(id, cell, holder))
    if not @is_deadlocked(id) { return :waiting }
    @cancel(edit storage, id, :deadlock)
    return :over
  }

  @locks[Int(cell.place)][Int(cell.slot)] = id
  value = @mind.read(edit storage, cell)
  hold = action.perform(Hold { value, carried: @castings[index].carried }) catch hitch {
    @cancel(edit storage, id, hitch)
    return :over
  }

  if hold.value == value { Watcher.see(:checked(id, cell, value)) }
  @mind.change(edit storage, id, cell, hold.value)
  @castings[index].carried = hold.carried
  @castings[index].done += 1
  :stepped
}

// Advances a spell until it's over or has to wait.
pub fn Wizard.finish(edit self, edit storage: Storage, id: SpellId) -> Progress {
  claim if succeeds { is_undisturbed() }

  loop {
    progress = @advance(edit storage, id)
    if progress is not :stepped { return progress }
  }
}

pub fn Wizard.cancel(edit self, edit storage: Storage, id: SpellId, hitch: Hitch) {
  Watcher.see(:fizzled(id, hitch))
  @mind.roll_back(edit storage, [id])
  _ = @release(id)
}

fn Wizard.commit(edit self, edit storage: Storage, id: SpellId) {
  @mind.commit(edit storage, id)
  spell = @release(id)
  Watcher.see(:committed(id, spell))
}

// Forgets a spell that's over, and frees its locks.
fn Wizard.release(edit self, id: SpellId) -> Spell {
  casting = @castings.remove(@position(id))
  for Step { cell, .. } in casting.steps {
    if @holder(cell) == id { @locks[Int(cell.place)][Int(cell.slot)] = none }
  }

  casting.spell
}

// Returns the other spell that holds the cell which this one needs next.
pub fn Wizard.blocker(self, id: SpellId) -> SpellId? {
  step = try @castings[@position(id)].next_step()
  holder = try @holder(step.cell)
  if holder == id { none } else { holder }
}

// Whether following who waits for whom leads back to this spell. Each spell on such a cycle holds a
// cell, so it can't be longer than there are cells.
fn Wizard.is_deadlocked(self, id: SpellId) -> Bool {
  var waiter = id
  for _ in 0..place_count * slot_count {
    waiter = @blocker(waiter) else return false
    if waiter == id { return true }
  }

  false
}

fn Wizard.position(self, id: SpellId) -> Int {
  index = @castings.partition_point(casting => casting.id < id)
  if @castings.get(index)?.id != id { panic("spell {id} isn't under way") }
  index
}
