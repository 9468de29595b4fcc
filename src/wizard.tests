import random
import ./dungeon { Direction, Dungeon, Place, doorway }
import ./events { Event }

type Rig { wizard: Wizard, storage: Storage }

fn Rig.new() -> Rig {
  storage = Storage.new()
  Rig { wizard: Wizard.new(Mind.new(storage, 2)), storage }
}

fn Rig.finish(edit self, id: SpellId) -> Progress { @wizard.finish(edit @storage, id) }
fn Rig.cast(edit self, spell: Spell) -> Progress { @finish(@wizard.begin(spell)) }
fn Rig.dungeon(self) -> Dungeon { @wizard.mind.peek(@storage) }

fn Rig.begin_and_step(edit self, spell: Spell, count: Int) -> SpellId {
  id = @wizard.begin(spell)
  for _ in 0..count { expect @wizard.advance(edit @storage, id) == :stepped }
  id
}

fn saw(event: Event) -> Bool { Watcher.see.calls.any(call => call.args.event == event) }

test "a spell waits for a cell until its holder has committed" {
  var rig = Rig.new()
  first = rig.begin_and_step(:loot(:gate), 4)
  second = rig.wizard.begin(:loot(:hall))
  expect rig.finish(second) == :waiting and rig.wizard.blocker(second) == first

  expect rig.finish(first) == :over and rig.finish(second) == :over
  expect rig.dungeon().at(:purse, :gold) == 15 and rig.wizard.castings.is_empty()
}

test "a spell can't spend gold that another hasn't committed" {
  var rig = Rig.new()
  looting = rig.begin_and_step(:loot(:gate), 4)
  dropping = rig.wizard.begin(:drop(:hall, 5))
  expect rig.finish(dropping) == :waiting

  rig.wizard.cancel(edit rig.storage, looting, :canceled)
  expect rig.finish(dropping) == :over and saw(:fizzled(dropping, :too_poor))
  expect rig.dungeon() == Dungeon.at_start()
}

test "undoing a spell keeps another's change to the same page" {
  var rig = Rig.new()
  opening = rig.begin_and_step(:open(try doorway(:gate, :south)), 4)
  expect rig.cast(:loot(:cellar)) == :over

  rig.wizard.cancel(edit rig.storage, opening, :canceled)
  expect rig.dungeon().at(:cellar, :north) == 0 and rig.dungeon().at(:cellar, :gold) == 0
}

test "the spell that runs into a deadlock is rolled back, but not one that only waits behind it" {
  var rig = Rig.new()
  _ = rig.cast(:loot(:gate))
  looting = rig.begin_and_step(:loot(:hall), 3)
  dropping = rig.begin_and_step(:drop(:hall, 2), 2)
  bystander = rig.wizard.begin(:drop(:gate, 1))

  expect rig.finish(bystander) == :waiting
  expect rig.finish(dropping) == :over and saw(:fizzled(dropping, :deadlock))
  expect rig.finish(looting) == :over and rig.finish(bystander) == :over
  expect rig.dungeon().at(:purse, :gold) == 14 and rig.dungeon().total(:gold) == 150
}

// Who waits for whom, going only by the steps that each spell has taken and not by the locks.
fn awaited_by(castings: [Casting], id: SpellId) -> SpellId? {
  needed = (try (try castings.first_where(it => it.id == id)).next_step()).cell
  castings.first_where(
    it => it.id != id and it.steps[..it.done].any(step => step.cell == needed)
  )?.id
}

fn waits_for_itself(castings: [Casting], id: SpellId) -> Bool {
  var seen = List<SpellId>(), waiter = id
  while not seen.has(waiter) {
    seen.push(waiter)
    waiter = awaited_by(castings, waiter) else return false
  }

  waiter == id
}

type Listener { hitch: Hitch? = none }

Listener is Watcher {
  fn see(edit self, event: Event) {
    if event is :fizzled(_, hitch) { @hitch = hitch }
  }
}

// Steps a crowd of spells that want the same few cells, and returns how many deadlocks there were.
fn expect_right_waits(seed: Int) -> Int {
  var rng = random.new(seed), rig = Rig.new(), deadlock_count = 0
  var spells: List<Spell> = []
  for room in [Place.gate, :hall, :well] {
    spells.extend([Spell.loot(room), :drop(room, 1), :drop(room, 2)])
    for door in Direction.all.filter_map(direction => doorway(room, direction)) {
      spells.extend([Spell.open(door), :shut(door), :shoo(door)])
    }
  }

  crowd = rng.between(2, 20)
  for _ in 0..300 {
    while rig.wizard.castings.size < crowd { _ = rig.wizard.begin(spells[rng.below(spells.size)]) }
    id = rig.wizard.castings[rng.below(crowd)].id
    is_blocked = awaited_by(rig.wizard.castings, id) is not none
    is_deadlock = waits_for_itself(rig.wizard.castings, id)

    var listener = Listener {}
    progress = with Watcher = edit listener { rig.wizard.advance(edit rig.storage, id) }
    expect (progress == :waiting) == (is_blocked and not is_deadlock)
    expect (listener.hitch == :deadlock) == is_deadlock
    deadlock_count += Int(is_deadlock)
  }

  deadlock_count
}

test "in a crowd, a spell waits just when it has to, and fizzles if it's waiting for itself" {
  set_time_limit(120s)
  var deadlock_count = 0
  for seed in 0..200 { deadlock_count += expect_right_waits(seed) }
  expect deadlock_count > 200
}
