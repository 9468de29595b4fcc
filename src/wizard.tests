import ./dungeon { Dungeon, doorway }
import ./events { Event }

type Rig { wizard: Wizard, storage: Storage }

fn Rig.new() -> Rig {
  storage = Storage.new()
  Rig { wizard: Wizard.new(Mind.new(storage, 2)), storage }
}

fn Rig.finish(edit self, id: SpellId) -> Progress { @wizard.finish(edit @storage, id) }
fn Rig.cast(edit self, spell: Spell) -> Progress { @finish(@wizard.begin(spell)) }
fn Rig.dungeon(self) -> Dungeon { @wizard.mind.peek(@storage) }

fn Rig.begin_and_step(edit self, spell: Spell, count: Int) -> SpellId {
  id = @wizard.begin(spell)
  for _ in 0..count { expect @wizard.advance(edit @storage, id) == :stepped }
  id
}

fn saw(event: Event) -> Bool { Watcher.see.calls.any(call => call.args.event == event) }

test "a spell waits for a cell until its holder has committed" {
  var rig = Rig.new()
  first = rig.begin_and_step(:loot(:gate), 4)
  second = rig.wizard.begin(:loot(:hall))
  expect rig.finish(second) == :waiting and rig.wizard.blocker(second) == first

  expect rig.finish(first) == :over and rig.finish(second) == :over
  expect rig.dungeon().at(:purse, :gold) == 15 and rig.wizard.castings.is_empty()
}

test "a spell can't spend gold that another hasn't committed" {
  var rig = Rig.new()
  looting = rig.begin_and_step(:loot(:gate), 4)
  dropping = rig.wizard.begin(:drop(:hall, 5))
  expect rig.finish(dropping) == :waiting

  rig.wizard.cancel(edit rig.storage, looting, :canceled)
  expect rig.finish(dropping) == :over and saw(:fizzled(dropping, :too_poor))
  expect rig.dungeon() == Dungeon.at_start()
}

test "undoing a spell keeps another's change to the same page" {
  var rig = Rig.new()
  opening = rig.begin_and_step(:open(try doorway(:gate, :south)), 4)
  expect rig.cast(:loot(:cellar)) == :over

  rig.wizard.cancel(edit rig.storage, opening, :canceled)
  expect rig.dungeon().at(:cellar, :north) == 0 and rig.dungeon().at(:cellar, :gold) == 0
}

test "the spell that runs into a deadlock is rolled back, but not one that only waits behind it" {
  var rig = Rig.new()
  _ = rig.cast(:loot(:gate))
  looting = rig.begin_and_step(:loot(:hall), 3)
  dropping = rig.begin_and_step(:drop(:hall, 2), 2)
  bystander = rig.wizard.begin(:drop(:gate, 1))

  expect rig.finish(bystander) == :waiting
  expect rig.finish(dropping) == :over and saw(:fizzled(dropping, :deadlock))
  expect rig.finish(looting) == :over and rig.finish(bystander) == :over
  expect rig.dungeon().at(:purse, :gold) == 14 and rig.dungeon().total(:gold) == 150
}
