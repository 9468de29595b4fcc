// What the wizard does, told to whoever is watching.
import ./dungeon { Place }
import ./record { Record }
import ./storage { Write }

pub type Event = drafted(Record) | wrote(Write) | loaded(Place) | evicted(Place)

pub port Watcher {
  see(event: Event)
}

pub type Nobody {}

pub Nobody is Watcher {
  fn see(self, _event: Event) {}
}

default Watcher = Nobody {}
