// A long run of the notebook's records, bound into about a byte and a half each.
//
// Every spell that begins in a volume also ends there, and it has no checkpoint. So a record's
// number, spell, links and old value all follow from the records before it, and are left out. A
// spell is named by its rank, which is how many newer ones are under way.
//
// The bytes are in three parts, under one checksum:
//
//   tags      one for each record: the cell that changed, the spell that began, or a rank that ended
//   details   one for each change: its rank (2 bits), whether it undoes (1), and its value (5)
//   values    one for each change whose value was too large for its detail
import crc
import ./dungeon { Cell, Place, cell_at, cell_count, cell_index, place_count, slot_count }
import ./history { effect }
import ./record { Change, Compensation, Entry, Lsn, SpellId, SpellName, Touch, touch_of }

part proofs/binding, proofs/volume

// Tags below these are cells.
const begin_tag = cell_count
const commit_tag = 248
const end_tag = 252

const undoes_bit = 4
const value_shift = 3
const large = 31

// A dungeon in a byte for each cell, which is enough for all of its gold.
pub type Cells = [u8; cell_count]

// A record that's ready to be bound: a tag, a rank and a value, from the low byte up. They're
// combined with `|`. The value is ignored unless it's a change.
pub type Jotting = u32

pub const commits: Jotting = commit_tag
pub const ends: Jotting = end_tag
pub const undoes: Jotting = undoes_bit << 8

pub fn begins(name: SpellName, place: Place) -> Jotting {
  u32(begin_tag + Int(name) * place_count + Int(place))
}

pub fn changes(cell: Cell) -> Jotting { u32(cell_index(cell)) }
pub fn to_value(value: u8) -> Jotting { u32(value) << 16 }

pub fn by_rank(rank: Int) -> Jotting {
  require 0 <= rank < 4

  u32(rank) << 8
}

pub fn value(jotting: Jotting) -> u8 { u8.wrap(jotting >> 16) }
pub fn is_commit(jotting: Jotting) -> Bool { u8.wrap(jotting) == commit_tag }

// How things stand between two volumes.
pub data Start { lsn: Lsn, spell: SpellId, cells: Cells }

pub type Volume {
  pub readonly start: Start,
  pub readonly record_count: Size,
  pub readonly spell_count: Size,
  change_count: Size,
  bytes: List<u8>,
  checksum: u32,
}
  claim @record_count + @change_count <= @bytes.size

// The cell that a record sets, and its new value, as the format at the top gives them.
pub spec fn Volume.effect_at(self, index: Int) -> (Cell, u32)? {
  opaque

  claim if result is not none { 0 <= index < @record_count }

  details_end = @record_count + @change_count
  read_effect(
    @bytes[..@record_count],
    @bytes[@record_count..details_end],
    @bytes[details_end..],
    index,
  )
}

spec fn read_effect(tags: [u8], details: [u8], values: [u8], index: Int) -> (Cell, u32)? {
  tag = try tags.get(index)
  if tag >= cell_count { return none }
  detail_at = changes_in(tags[..index])
  small = (try details.get(detail_at)) >> value_shift
  value = if small == large { try values.get(large_in(details[..detail_at])) } else { small }
  (cell_at(tag), u32(value))
}

spec fn changes_in(tags: [u8]) -> Int { tags.count(tag => tag < cell_count) }
spec fn large_in(details: [u8]) -> Int { details.count(detail => detail >= large << value_shift) }

pub simd fn Volume.bind(start: Start, jottings: [Jotting]) -> Volume {
  claim result.start == start and result.record_count == jottings.size
  claim result.bytes == tags_of(jottings) + details_of(jottings) + values_of(jottings)

  // Each change reads back with its cell and its value, and no other record reads as a change.
  claim if every jotting in jottings { is_well_formed(jotting) } {
    every index, jotting in jottings { result.effect_at(index) == jotted_effect(jotting) }
  }

  var change_count = 0, large_count = 0, spell_count = 0
  for index, jotting in jottings {
    invariant change_count == details_of(jottings[..index]).size
    invariant large_count == values_of(jottings[..index]).size

    tag = u8.wrap(jotting)
    change_count += Int(tag < cell_count)
    large_count += Int((tag < cell_count) & (value(jotting) >= large))
    spell_count += Int(tag >= commit_tag)
  }

  var bytes = List.filled(jottings.size + change_count + large_count, u8(0))
  var detail_at = jottings.size, value_at = jottings.size + change_count
  var picked = [Jotting(0); 1024], larger = [u8(0); 1024]
  for at in 0..jottings.size by picked.size {
    // The bytes were sized in advance, and are only filled in.
    invariant bytes.size == jottings.size + change_count + large_count

    // Each of the three parts has been filled as far as the jottings that are done.
    invariant is_bound_up_to(bytes, jottings, min(at, jottings.size), detail_at, value_at)

    part = jottings[at..min(at + picked.size, jottings.size)]
    proof parts_join(jottings, at, at + part.size)
    put_tags(part, edit bytes[at..at + part.size])

    picked_count = pick_changes(part, edit picked)
    put_details(picked[..picked_count], edit bytes[detail_at..detail_at + picked_count])

    larger_count = pick_large_values(picked[..picked_count], edit larger)
    bytes[value_at..value_at + larger_count].copy_from(larger[..larger_count])
    detail_at += picked_count
    value_at += larger_count
  }

  prove is_bound_up_to(bytes, jottings, jottings.size, detail_at, value_at)
  prove bytes == tags_of(jottings) + details_of(jottings) + values_of(jottings)
  checksum = crc.crc32c(0, bytes)
  volume = Volume { start, record_count: jottings.size, spell_count, change_count, bytes, checksum }
  prove if every jotting in jottings { is_well_formed(jotting) } {
    every index, jotting in jottings { volume.effect_at(index) == jotted_effect(jotting) }
  } by {
    changes_read_back(volume, jottings)
  }

  volume
}

inline fn put_tags(jottings: [Jotting], edit tags: [u8]) {
  proved require tags.size == jottings.size
  claim tags == tags_of(jottings)

  for index, jotting in jottings {
    (tag, rank) = (u8.wrap(jotting), u8.wrap(jotting >> 8))
    tags[index] = if tag >= commit_tag { tag | rank } else { tag }
  }
}

inline fn put_details(changes: [Jotting], edit details: [u8]) {
  proved require details.size == changes.size
  claim details == changes.map(jotting => detail_of(jotting))

  for index, jotting in changes {
    details[index] = u8.wrap(jotting >> 8) | (min(value(jotting), large) << value_shift)
  }
}

// Each is stored whether or not it's wanted, which saves a mispredicted branch.
inline fn pick_changes(jottings: [Jotting], edit picked: [Jotting; 1024]) -> Int {
  claim 0 <= result <= picked.size and picked[..result] == changes_among(jottings)

  var count = 0
  for jotting in jottings {
    picked[count] = jotting
    count += Int(u8.wrap(jotting) < cell_count)
  }

  count
}

inline fn pick_large_values(changes: [Jotting], edit larger: [u8; 1024]) -> Int {
  claim 0 <= result <= larger.size and larger[..result] == large_values(changes)

  var count = 0
  for jotting in changes {
    larger[count] = value(jotting)
    count += Int(value(jotting) >= large)
  }

  count
}

fn Volume.is_damaged(self) -> Bool { crc.crc32c(0, @bytes) != @checksum }

// Returns the tags, the details and the values.
fn Volume.parts(self) -> ([u8], [u8], [u8]) {
  details_end = @record_count + @change_count
  (@bytes[..@record_count], @bytes[@record_count..details_end], @bytes[details_end..])
}

fn Volume.report_damage(self) -> never {
  panic("the volume from record {@start.lsn} is damaged, but only the last record can be torn")
}

// A spell that's under way as a volume is read.
data Open { spell: SpellId, last: Lsn, standing: List<(Lsn, Change)> = [] }

pub spec fn Volume.is_readable(self) -> Bool {
  opaque

  @unpack() is not none
}

pub spec fn Volume.log(self) -> [Entry] {
  opaque

  claim if @is_readable() {
    result.size == @record_count
      and every index, entry in result { effect(entry) == @effect_at(index) }
  }

  @unpack() else []
}

// Works out every record in full, in order from `start.lsn`.
pub fn Volume.entries(self) -> List<Entry> {
  claim @is_readable() and result == @log()

  @unpack() else @report_damage()
}

// Returns none if the volume is damaged.
fn Volume.unpack(self) -> List<Entry>? {
  claim never panics
  claim terminates
  claim if result is some(entries) {
    entries.size == @record_count
      and every index, entry in entries { effect(entry) == @effect_at(index) }
  }

  if @is_damaged() { return none }
  (tags, details, values) = @parts()
  var entries = List<Entry>(), open = List<Open>(), cells = @start.cells, next_spell = @start.spell
  var detail_at = 0, value_at = 0
  for index, tag in tags {
    invariant entries.size == index and detail_at == changes_in(tags[..index])
    invariant 0 <= detail_at <= details.size and value_at == large_in(details[..detail_at])

    lsn = try u32.of(@start.lsn + index)
    if tag >= commit_tag {
      spell = open.remove(try Size.of(open.size - 1 - tag % 4)).spell
      entries.push(if tag >= end_tag { :end(spell) } else { :commit(spell) })
    } else if tag >= begin_tag {
      name = try SpellName.all.get((tag - begin_tag) / place_count)
      entries.push(:begin(next_spell, name, Place.all[(tag - begin_tag) % place_count]))
      open.push(Open { spell: next_spell, last: lsn })
      next_spell = try next_spell.checked_add(1)
    } else {
      detail = try details.get(detail_at)
      detail_at += 1
      var value = detail >> value_shift
      if value == large {
        value = try values.get(value_at)
        value_at += 1
      }

      before = replace(edit cells[tag], value)
      edit owner = open[try Size.of(open.size - 1 - detail % 4)]
      is_undo = (detail & undoes_bit) != 0
      entries.push(try owner.next_entry(lsn, cell_at(tag), before, value, is_undo))
    }
  }

  entries
}

// Returns none for an undo that has no standing change.
fn Open.next_entry(
  edit self,
  lsn: Lsn,
  cell: Cell,
  before: u32,
  after: u32,
  is_undo: Bool,
) -> Entry? {
  previous = replace(edit @last, lsn)
  if is_undo {
    (undone, change) = try @standing.pop()
    return :compensation(Compensation {
      spell: @spell,
      undone,
      undo_next: change.previous,
      cell,
      restored: after,
    })
  }

  change = Change { spell: @spell, previous, cell, before, after }
  @standing.push((lsn, change))
  :change(change)
}

pub fn Volume.touches(self) -> List<Touch> {
  claim @has_in_order(result) and every index in 0..@record_count { @is_listed(result, index) }

  var touches = List<Touch>()
  for index, entry in @entries() {
    invariant @has_in_order(touches) and every touch in touches { touch.lsn < @start.lsn + index }

    touches.push(touch_of(u32(@start.lsn + index), entry) else continue)
  }

  touches
}

// The first change to each page and the last to each cell, in order. Making just those leaves the
// pages as making them all would, with the same LSNs and dirty since the same record.
pub data Skim { touches: List<Touch>, overtaken_count: Int }

// These are some of the volume's changes, in order.
pub spec fn Volume.has_in_order(self, touches: [Touch]) -> Bool {
  every later, touch in touches {
    @effect_at(touch.lsn - @start.lsn) == (touch.cell, touch.value)
      and every earlier in 0..later { touches[earlier].lsn < touch.lsn }
  }
}

pub spec fn Volume.is_listed(self, touches: [Touch], index: Int) -> Bool {
  @effect_at(index) is none or any touch in touches { touch.lsn == @start.lsn + index }
}

// No change comes before the first that's kept for its page, or after the last for its cell.
pub spec fn Volume.is_skimmed_by(self, touches: [Touch]) -> Bool {
  @has_in_order(touches) and every index in 0..@record_count {
    if @effect_at(index) is some((cell, _)) {
      (any touch in touches {
        touch.cell.place == cell.place and touch.lsn <= @start.lsn + index
      }) and any touch in touches { touch.cell == cell and touch.lsn >= @start.lsn + index }
    }
  }
}

// Reads every tag, but only works out the changes that last.
pub fn Volume.skim(self) -> Skim {
  claim @is_skimmed_by(result.touches)

  if @is_damaged() { @report_damage() }
  (tags, details, values) = @parts()
  if count_from(tags, begin_tag) != 2 * @spell_count
      or count_from(tags, commit_tag) != @spell_count {
    panic("every spell that begins in a volume ends there")
  }

  var touches = List<Touch>(), tag_at = 0, detail_at = 0, value_at = 0
  positions = lasting_changes(tags)
  for done, index in positions {
    invariant touches.size == done and tag_at == if done == 0 { 0 } else { positions[done - 1] }
    invariant 0 <= tag_at <= tags.size and detail_at == changes_in(tags[..tag_at])
    invariant 0 <= detail_at <= details.size and value_at == large_in(details[..detail_at])
    invariant every at, touch in touches {
      touch.lsn == @start.lsn + positions[at]
        and read_effect(tags, details, values, positions[at]) == (touch.cell, touch.value)
    }

    prove changes_in(tags[..index]) == detail_at + changes_in(tags[tag_at..index])
    change_count = index - tag_at - count_from(tags[tag_at..index], begin_tag)
    value_at += count_from(details[detail_at..detail_at + change_count], large << value_shift)
    (tag_at, detail_at) = (index, detail_at + change_count)

    small = details[detail_at] >> value_shift
    value = if small == large { values[value_at] } else { small }
    touches.push(Touch { lsn: u32(@start.lsn + index), cell: cell_at(tags[index]), value })
  }

  proof positions_skim(self, tags, positions, touches)
  Skim { overtaken_count: @change_count - touches.size, touches }
}

// Returns the positions of the changes that a skim keeps.
fn lasting_changes(tags: [u8]) -> List<Int> {
  claim are_changes(tags, result) and is_rising(result)
  claim every index in 0..tags.size {
    has_first(tags, result, index) and has_last(tags, result, index)
  }

  var last = [-1; 256]
  for index, tag in tags {
    invariant every other, at in last { at == -1 or (0 <= at < index and tags[at] == other) }
    invariant every done in 0..index { last[tags[done]] >= done }

    last[tag] = index
  }

  var positions = last[..cell_count].filter(index => index >= 0), pages_to_find = u32(0)

  for done, index in positions {
    invariant every page in 0..32 {
      has_bit(pages_to_find, page) == any at in 0..done { tags[positions[at]] / slot_count == page }
    }

    proof bit_facts(pages_to_find, tags[index] / slot_count)
    pages_to_find |= u32(1) << (tags[index] / slot_count)
  }

  for index, tag in tags {
    invariant are_changes(tags, positions)
      and every at in 0..tags.size { has_last(tags, positions, at) }
    invariant every page in place_count..32 { not has_bit(pages_to_find, page) }
    invariant every at in 0..tags.size {
      has_first(tags, positions, at)
        or (at >= index and has_bit(pages_to_find, tags[at] / slot_count))
    }

    proof bit_facts(pages_to_find, tag / slot_count)
    if pages_to_find == 0 { break }
    page = u32(1) << (tag / slot_count)
    if (pages_to_find & page) != 0 { positions.push(index) }
    pages_to_find &= ~page
  }

  spec found = positions
  prove every index in 0..tags.size {
    has_first(tags, found, index) and has_last(tags, found, index)
  }

  positions.sort()
  positions.dedup()
  prove every at in found { positions.has(at) }
  positions
}

simd fn count_from(bytes: [u8], least: u8) -> Int {
  claim result == bytes.count(byte => byte >= least)

  var count = 0
  for byte in bytes { count += Int(byte >= least) }
  count
}
