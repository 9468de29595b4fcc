// Why a skim finds the changes that last.
part of volume

spec fn are_changes(tags: [u8], positions: [Int]) -> Bool {
  every at in positions { 0 <= at < tags.size and tags[at] < cell_count }
}

spec fn is_rising(positions: [Int]) -> Bool {
  every later, at in positions {
    every earlier in 0..later { positions[earlier] < at }
  }
}

// If this record is a change, one of the positions is a change to its page that's no later.
spec fn has_first(tags: [u8], positions: [Int], index: Int) -> Bool {
  tag = tags.get(index) else return true
  tag >= cell_count or any at in positions {
    0 <= at <= index and tags[at] / slot_count == tag / slot_count
  }
}

// Likewise for a change to its cell that's no earlier.
spec fn has_last(tags: [u8], positions: [Int], index: Int) -> Bool {
  tag = tags.get(index) else return true
  tag >= cell_count or any at in positions { index <= at < tags.size and tags[at] == tag }
}

spec fn has_bit(set: u32, bit: Int) -> Bool {
  opaque

  claim if set == 0 { not result }

  0 <= bit < 32 and (set & (u32(1) << bit)) != 0
}

proof fn bit_facts(set: u32, bit: Int) {
  require 0 <= bit < 32

  spec mask = u32(1) << bit
  claim has_bit(set, bit) == ((set & mask) != 0)
  claim every other in 0..32 {
    has_bit(set | mask, other) == (other == bit or has_bit(set, other))
  }

  claim every other in 0..32 {
    has_bit(set & ~mask, other) == (other != bit and has_bit(set, other))
  }
}

proof fn positions_skim(volume: Volume, tags: [u8], positions: [Int], touches: [Touch]) {
  require tags == volume.bytes[..volume.record_count],
    are_changes(tags, positions),
    is_rising(positions)
  require every index in 0..tags.size {
    has_first(tags, positions, index) and has_last(tags, positions, index)
  }

  require touches.size == positions.size
  require every at, touch in touches {
    touch.lsn == volume.start.lsn + positions[at]
      and volume.effect_at(positions[at]) == (touch.cell, touch.value)
  }

  claim volume.is_skimmed_by(touches)
}
