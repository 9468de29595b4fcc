// A wizard and his storage, through any number of blackouts.
import ./cache { Capacity }
import ./dungeon { Dungeon }
import ./mind { Mind }
import ./orders { Order }
import ./recovery
import ./storage { Blackout, Storage }
import ./wizard { Wizard }

pub type Adventure {
  pub storage: Storage,
  pub readonly wizard: Wizard?,  // None while he's out cold.
  capacity: Capacity,
}

pub fn Adventure.new(capacity: Capacity) -> Adventure {
  storage = Storage.new()
  Adventure { wizard: Wizard.new(Mind.new(storage, capacity)), storage, capacity }
}

// Carries on from a point at which no spell is under way.
pub fn Adventure.resume(take storage: Storage, take mind: Mind) -> Adventure {
  capacity = mind.cache.capacity
  Adventure { wizard: Wizard.new(mind), storage, capacity }
}

pub fn Adventure.obey(edit self, order: Order) {
  edit wizard = @wizard else panic("only a wizard who is awake is given orders")
  orders.obey(edit wizard, edit @storage, order) catch Blackout(blackout) {
    @black_out()
    fail blackout
  }
}

pub fn Adventure.black_out(edit self) { @wizard = none }

pub fn Adventure.wake(edit self) {
  require @wizard is none

  @wizard = Wizard.new(recovery.recover(edit @storage, @capacity))
}

// The dungeon as the wizard would find it, or as storage has it if he's out cold.
pub fn Adventure.dungeon(self) -> Dungeon {
  if @wizard is some(wizard) { wizard.mind.peek(@storage) } else { @storage.dungeon() }
}
