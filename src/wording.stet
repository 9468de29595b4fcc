// Phrases that the game and the checker share.
import ./dungeon { Cell }
import ./record { Change, Compensation, Entry, Record, record_size }
import ./storage { Blackout }

pub fn cell_name(cell: Cell) -> Text { "{cell.place.name}.{cell.slot.name}" }

// Completes the sentence "He blacked out…".
pub fn blackout_moment(blackout: Blackout) -> Text {
  write = match blackout.write {
    :record(lsn) => "record #{lsn}"
    :page(place, _) => "the {place.name} page"
    :bookmark(_) => "the bookmark"
    :trim => return "just before crossing out a torn record"
  }

  match blackout.tear {
    :nothing => "just before writing {write}"
    :cut(kept) => "while writing {write}, after {kept} of its {record_size} bytes"
    :smudged(kept) =>
      "while writing {write}, smudging {record_size - kept} of its {record_size} bytes"
  }
}

pub fn record_line(record: Record) -> Text { numbered(record.lsn, entry_text(record.entry)) }

// Puts an LSN in the margin.
pub fn numbered(lsn: Int, text: Str) -> Text { "{"#{lsn}".pad_start(6)}  {text}" }

fn entry_text(entry: Entry) -> Text {
  match entry {
    :begin(spell, name, place) => "spell {spell} begins: {name.name}, from the {place.name}"
    :change(Change { spell, previous, cell, before, after }) =>
      "spell {spell} changes {cell_name(cell)} {before} -> {after} (previous #{previous})"
    :compensation(Compensation { spell, undone, undo_next, cell, restored }) => {
      effect = "{cell_name(cell)} back to {restored}"
      "spell {spell} compensates for #{undone}: {effect} (next #{undo_next})"
    }
    :commit(spell) => "spell {spell} commits"
    :end(spell) => "spell {spell} ends, wholly undone"
    :checkpoint(next_spell) => "checkpoint begins (the next spell will be {next_spell})"
    :under_way(spell, last) => "checkpoint: spell {spell} is under way, as far as #{last}"
    :dirty(place, since) => "checkpoint: the {place.name} page is dirty, since #{since}"
    :checkpoint_end => "checkpoint ends"
  }
}
