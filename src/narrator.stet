// Tells the player what the wizard is doing.
//
// The story is at the left margin. The machinery is indented, and records have their LSN there.
import ./events { Event, Watcher }
import ./passage { Passage }
import ./record { Compensation, no_record }
import ./rule { Rule }
import ./spells { Spell }
import ./wording { cell_name, numbered, record_line }

pub type Narrator { events: List<Event> = [], trusts_stamps: Bool }

// Without write-ahead, a page's stamp may be from a record that was lost, and whose number has been
// used again.
pub fn Narrator.new(skipped: Rule? = none) -> Narrator {
  Narrator { trusts_stamps: skipped != :write_ahead }
}

pub Narrator is Watcher {
  fn see(edit self, event: Event) { @events.push(event) }
}

// The spells that it tells the player are committed.
pub fn Narrator.commits(self) -> List<Spell> {
  @events.filter_map(event => if event is :committed(_, spell) { spell } else { none })
}

pub fn Narrator.lines(self) -> List<Passage> {
  var lines = List<Passage>(), run_size = 0
  for index, event in @events {
    run_size += 1
    if @events.get(index + 1) is some(next) and is_same_run(event, next) { continue }
    lines.push(@describe(event, run_size))
    run_size = 0
  }

  lines
}

// Records that are written one after another get one line between them.
fn is_same_run(event: Event, next: Event) -> Bool {
  event is :wrote(:record(_)) and next is :wrote(:record(_))
}

// Describes the last event in a run.
fn Narrator.describe(self, event: Event, run_size: Int) -> Passage {
  match event {
    :checked(spell, cell, value) => aside("spell {spell} finds that {cell_name(cell)} is {value}")
    :waiting(spell, cell, holder) =>
      told("Spell {spell} has to wait for {cell_name(cell)}, which spell {holder} has locked.")
    :fizzled(spell, hitch) => told("Spell {spell} fizzles: {hitch.message}.")
    :committed(id, spell) => told("{outcome(spell)} Spell {id} is committed.")
    :drafted(record) => machinery(record_line(record))
    :wrote(:record(lsn)) => {
      records = if run_size == 1 { "#{lsn}" } else { "#{Int(lsn) - run_size + 1} to #{lsn}" }
      aside("you WRITE {records} in the notebook")
    }
    :wrote(:page(place, lsn)) => aside("you WRITE the {place.name} page, as of #{lsn}")
    :wrote(:bookmark(lsn)) => aside("you WRITE the bookmark, at #{lsn}")
    :wrote(:trim) => aside("you WRITE a line through it")
    :loaded(place) => aside("you read the {place.name} page")
    :evicted(place) => aside("you forget the {place.name} page, to make room")
    :already_undone(Compensation { spell, undone, undo_next, .. }) =>
      aside("#{undone} was undone before the blackout, so spell {spell} skips to #{undo_next}")
    :found_torn(lsn, size) =>
      told("Record #{lsn} is half-written: its {size.with_noun("byte")} can't pass the checksum.")
    :analysis_began(bookmark, last) => if last == 0 {
      told("ANALYSIS. The notebook is blank.")
    } else if bookmark == no_record {
      told("ANALYSIS. There's no bookmark, so you read it all, from #1 to #{last}.")
    } else {
      told("ANALYSIS. You read from the bookmarked checkpoint, #{bookmark}, to #{last}.")
    }
    :found_unfinished(spell, last) =>
      aside("spell {spell} never committed, and got as far as #{last}")
    :found_dirty(place, since) => aside("the {place.name} page may lack changes from #{since} on")
    :redo_skipped => told("REDO. You skip it.")
    :redo_began(none) => told("REDO. Every page is up to date.")
    :redo_began(some(lsn)) => told("REDO. You repeat history from #{lsn}, committed or not.")
    :redone(lsn, cell, value) => machinery(numbered(lsn, "redone: {cell_name(cell)} is {value}"))
    :passed_over(lsn, cell, value, _) if @trusts_stamps =>
      machinery(numbered(lsn, "already on its page: {cell_name(cell)} became {value}"))
    :passed_over(lsn, cell, value, stamp) => {
      missed = "{cell_name(cell)} should have become {value}"
      machinery(numbered(lsn, "passed over, as its page is stamped #{stamp}: {missed}"))
    }
    :overtaken(count) => aside("those overwrite {count.with_noun("earlier change")}")
    :undo_skipped => told("UNDO. You skip it.")
    :undo_began(0) => told("UNDO. No spell was left unfinished.")
    :undo_began(count) =>
      told("UNDO. You take back {count.with_noun("unfinished spell")}, newest change first.")
    :undo_ended => told("CHECKPOINT. You note where things stand, to have less to read next time.")
  }
}

fn told(text: Str) -> Passage { Passage { voice: :story, text } }
fn machinery(text: Str) -> Passage { Passage { voice: :machinery, text } }
fn aside(text: Str) -> Passage { machinery("        {text}") }

fn outcome(spell: Spell) -> Text {
  match spell {
    :walk(door) => "You walk {door.direction.name}."
    :loot(room) => "The {room.name}'s gold flies into your purse."
    :drop(room, amount) => "At the {room.name}, {amount} gold clatters to the floor."
    :open(door) => "The door from the {door.from.name} to the {door.to.name} creaks open."
    :shut(door) => "The door from the {door.from.name} to the {door.to.name} slams."
    :shoo(door) => "The goblins bolt into the {door.to.name} with half the gold."
  }
}
