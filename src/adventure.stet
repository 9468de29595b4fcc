// A wizard and his storage, through any number of blackouts.
import ./cache { Capacity }
import ./dungeon { Dungeon }
import ./ledger
import ./mind { Mind }
import ./orders { Order }
import ./recovery
import ./rule { Rule }
import ./storage { Blackout, Storage }
import ./wizard { Wizard, has_committed, idle_wizard_sees_promise }

pub type Adventure {
  pub storage: Storage,
  pub readonly wizard: Wizard?,  // None while he's out cold.
  capacity: Capacity,
}

pub spec fn Adventure.is_sound(self) -> Bool {
  @storage.is_unharmed() and (if @wizard is some(wizard) { wizard.is_sound(@storage) })
}

pub fn Adventure.new(capacity: Capacity, skipped: Rule? = none) -> Adventure {
  claim if skipped is none { result.is_sound() }
  claim result.storage.skipped == skipped and result.storage.promised() == Dungeon.at_start()

  storage = Storage.new(skipped)
  proof ledger.all_is_settled(storage.log())
  Adventure { wizard: Wizard.new(Mind.new(storage, capacity)), storage, capacity }
}

// Carries on from a point at which no spell is under way.
pub fn Adventure.resume(take storage: Storage, take mind: Mind) -> Adventure {
  capacity = mind.cache.capacity
  Adventure { wizard: Wizard.new(mind), storage, capacity }
}

pub fn Adventure.obey(edit self, order: Order) {
  claim if old @is_sound() { @is_sound() }
  claim if old @is_sound() {
    @storage.promised() == old @storage.promised() or has_committed()
  }

  edit wizard = @wizard else panic("only a wizard who is awake is given orders")
  orders.obey(edit wizard, edit @storage, order) catch Blackout(blackout) {
    @black_out()
    fail blackout
  }
}

pub fn Adventure.black_out(edit self) { @wizard = none }

pub fn Adventure.wake(edit self) {
  require @wizard is none
  claim if old @is_sound() { @is_sound() and @storage.keeps_promise(old @storage) }
  claim if old @is_sound() and succeeds { @dungeon() == old @storage.promised() }

  @wizard = Wizard.new(recovery.recover(edit @storage, @capacity))
}

// The dungeon as the wizard would find it, or as storage has it if he's out cold.
pub fn Adventure.dungeon(self) -> Dungeon {
  // With no spell under way, he finds just what the committed ones made.
  claim if @is_sound() and @wizard is some(wizard) and wizard.castings.is_empty() {
    result == @storage.promised()
  }

  prove if @is_sound() and @wizard is some(wizard) and wizard.castings.is_empty() {
    wizard.mind.peek(@storage) == @storage.promised()
  } by {
    if @wizard is some(wizard) { idle_wizard_sees_promise(wizard, @storage) }
  }

  if @wizard is some(wizard) { wizard.mind.peek(@storage) } else { @storage.dungeon() }
}
