// What the wizard does, told to whoever is watching.
import ./dungeon { Place }
import ./record { Compensation, Record }
import ./storage { Write }

pub type Event =
  | drafted(Record)
  | wrote(Write)
  | loaded(Place)
  | evicted(Place)
  | already_undone(Compensation)  // An undo met the compensation from an earlier attempt.

pub port Watcher {
  see(event: Event)
}

pub type Nobody {}

pub Nobody is Watcher {
  fn see(self, _event: Event) {}
}

default Watcher = Nobody {}
