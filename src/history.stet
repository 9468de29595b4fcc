// What a log says about the pages. This is only for proofs.
//
// A log is the notebook's entries in order, so `log[..n]` is the notebook as far as record n.
import ./dungeon { Cell, Dungeon, Place }
import ./record { Entry }
import ./storage { Page }

pub spec fn effect(entry: Entry) -> (Cell, u32)? {
  match entry {
    :change(change) => (change.cell, change.after)
    :compensation(compensation) => (compensation.cell, compensation.restored)
    else => none
  }
}

pub spec fn touches(entry: Entry, place: Place) -> Bool {
  effect(entry) is some((cell, _)) and cell.place == place
}

// The dungeon after every change in the log, committed or not.
pub spec fn replay(log: [Entry]) -> Dungeon {
  entry = log.last() else return Dungeon.at_start()
  before = replay(log[..log.size - 1])
  if effect(entry) is some((cell, value)) { before.with_cell(cell, value) } else { before }
}

// No record after number `from`, and up to number `to`, changes the page.
pub spec fn leaves_alone(log: [Entry], place: Place, from: Int, to: Int) -> Bool {
  every index in 0..log.size {
    if from <= index < to { not touches(log[index], place) }
  }
}

// The page holds just what the records up to its stamp made it, and the stamp is a change to it.
pub spec fn is_true_to(log: [Entry], place: Place, page: Page) -> Bool {
  opaque

  claim if result { page.lsn <= log.size }

  page.lsn <= log.size
    and page.slots == replay(log[..page.lsn]).pages[Int(place)]
    and (page.lsn == 0 or touches(log[page.lsn - 1], place))
}

// Later records make no difference to whether a page is true to the log.
pub proof fn pages_stay_true(log: [Entry], longer: [Entry]) {
  require log.is_prefix_of(longer)
  claim every place: Place {
    every page: Page {
      if page.lsn <= log.size {
        is_true_to(log, place, page) == is_true_to(longer, place, page)
      }
    }
  }
}

// A page that lacks none of the first `count` records has what they made it.
pub proof fn page_is_current(log: [Entry], place: Place, page: Page, count: Int) {
  require is_true_to(log, place, page), page.lsn <= count <= log.size
  require leaves_alone(log, place, page.lsn, count)
  claim page.slots == replay(log[..count]).pages[Int(place)]
}

// Making the next change that a page lacks keeps it true to the log.
pub proof fn change_keeps_true(log: [Entry], page: Page, cell: Cell, value: u32, lsn: u32) {
  require is_true_to(log, cell.place, page), page.lsn < lsn <= log.size
  require leaves_alone(log, cell.place, page.lsn, lsn - 1), effect(log[lsn - 1]) == (cell, value)
  claim is_true_to(log, cell.place, Page {
    lsn,
    slots: page.slots.with_item_at(Int(cell.slot), value),
  })

  page_is_current(log, cell.place, page, lsn - 1)
}

pub spec fn spares_cell(log: [Entry], cell: Cell, from: Int, to: Int) -> Bool {
  every index in 0..log.size {
    if from <= index < to { effect(log[index])?.0 != cell }
  }
}

pub proof fn cell_is_kept(log: [Entry], cell: Cell, from: Int, to: Int) {
  require 0 <= from <= to <= log.size, spares_cell(log, cell, from, to)
  decreases to
  claim replay(log[..to]).cell(cell) == replay(log[..from]).cell(cell)

  if to > from { cell_is_kept(log, cell, from, to - 1) }
}

pub proof fn page_is_kept(log: [Entry], place: Place, from: Int, to: Int) {
  require 0 <= from <= to <= log.size, leaves_alone(log, place, from, to)
  decreases to
  claim replay(log[..to]).pages[Int(place)] == replay(log[..from]).pages[Int(place)]

  if to > from { page_is_kept(log, place, from, to - 1) }
}
