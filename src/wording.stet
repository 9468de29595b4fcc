// Phrases that the game and the checker share.
import ./dungeon { Cell }
import ./record { record_size }
import ./storage { Blackout }

pub fn cell_name(cell: Cell) -> Text { "{cell.place.name}.{cell.slot.name}" }

// Completes the sentence "He blacked out…".
pub fn blackout_moment(blackout: Blackout) -> Text {
  write = match blackout.write {
    :record(lsn) => "record #{lsn}"
    :page(place, _) => "the {place.name} page"
    :bookmark(_) => "the bookmark"
    :trim => return "just before crossing out a torn record"
  }

  match blackout.tear {
    :nothing => "just before writing {write}"
    :cut(kept) => "while writing {write}, after {kept} of its {record_size} bytes"
    :smudged(kept) =>
      "while writing {write}, smudging {record_size - kept} of its {record_size} bytes"
  }
}
