// What the wizard does, told to whoever is watching.
import ./dungeon { Cell, Place }
import ./record { Compensation, Lsn, Record, SpellId }
import ./spells { Hitch, Spell }
import ./storage { Write }

pub type Event =
  | checked(spell: SpellId, cell: Cell, value: u32)  // It took a step that changed nothing.
  | waiting(spell: SpellId, cell: Cell, holder: SpellId)
  | fizzled(spell: SpellId, Hitch)
  | committed(spell: SpellId, Spell)  // This is the promise that it will survive.
  | drafted(Record)
  | wrote(Write)
  | loaded(Place)
  | evicted(Place)
  | already_undone(Compensation)  // An undo met the compensation from an earlier attempt.
  // The rest are recovery's, in the order that they happen.
  | found_torn(lsn: Int, size: Size)
  | analysis_began(bookmark: Lsn, last: Lsn)
  | found_unfinished(spell: SpellId, last: Lsn)
  | found_dirty(place: Place, since: Lsn)
  | redo_skipped
  | redo_began(from: Lsn?)
  | redone(lsn: Lsn, cell: Cell, value: u32)
  | passed_over(lsn: Lsn, cell: Cell, value: u32, stamp: Lsn)  // Its page seems to have it.
  | overtaken(count: Int)  // It redid these as well, by making the later changes to their cells.
  | undo_skipped
  | undo_began(spell_count: Size)
  | undo_ended

pub port Watcher {
  see(event: Event)
}

pub data Nobody {}

pub Nobody is Watcher {
  fn see(self, _event: Event) {}
}

default Watcher = Nobody {}
