// The notebook's records, and their bytes.
//
// Every record takes 32 bytes, so its sequence number (LSN) also says where it is. Numbers are
// little-endian, and fields that an entry doesn't use are zero.
//
//    0  LSN        4 bytes, counting from 1
//    4  kind       1 byte, and then a byte each for the place, the slot and the spell's name
//    8  spell      4 bytes
//   12  link       4 bytes: the LSN of an earlier record
//   16  before     4 bytes
//   20  after      4 bytes
//   24  undone     4 bytes: the LSN of the change that a compensation undid
//   28  checksum   4 bytes: the CRC-32C of all the others
import crc
import ./dungeon { Cell, Place, Slot }

// No bytes can crash the decoder, however they were torn.
must not panic

part proofs/record

pub const record_size = 32
const checksum_at = 28

pub type Lsn = u32
pub type SpellId = u32

// Comes before every record, so a link to it ends a chain.
pub const no_record: Lsn = 0

pub type SpellName = walk | loot | drop | open | shut | shoo

// `previous` is the same spell's record before this one.
pub data Change { spell: SpellId, previous: Lsn, cell: Cell, before: u32, after: u32 }

// Says that the change at `undone` was undone. It's redone like any change, but never undone
// itself: an undo that meets it skips to `undo_next`.
pub data Compensation { spell: SpellId, undone: Lsn, undo_next: Lsn, cell: Cell, restored: u32 }

pub type Entry =
  | begin(spell: SpellId, name: SpellName, place: Place)
  | change(Change)
  | compensation(Compensation)
  | commit(spell: SpellId)
  | end(spell: SpellId)  // All of its changes have been undone.
  // A checkpoint is a run of records, with one for each spell under way and each dirty page.
  | checkpoint(next_spell: SpellId)
  | under_way(spell: SpellId, last: Lsn)
  | dirty(place: Place, since: Lsn)
  | checkpoint_end

pub data Record { lsn: Lsn, entry: Entry }

// A change or a compensation, with only what redo needs.
pub data Touch { lsn: Lsn, cell: Cell, value: u32 }

pub fn touch_of(lsn: Lsn, entry: Entry) -> Touch? {
  match entry {
    :change(change) => Touch { lsn, cell: change.cell, value: change.after }
    :compensation(compensation) => Touch {
      lsn,
      cell: compensation.cell,
      value: compensation.restored,
    }
    else => none
  }
}

// A record's numbers, as the comment at the top lists them.
data Fields {
  kind: u8,
  place: u8 = 0,
  slot: u8 = 0,
  name: u8 = 0,
  spell: u32 = 0,
  link: u32 = 0,
  before: u32 = 0,
  after: u32 = 0,
  undone: u32 = 0,
}

fn to_fields(entry: Entry) -> Fields {
  claim from_fields(result) == entry

  match entry {
    :begin(spell, name, place) => Fields {
      kind: 1,
      spell,
      name: u8(Int(name)),
      place: u8(Int(place)),
    }
    :change(Change { spell, previous, cell, before, after }) => Fields {
      kind: 2,
      place: u8(Int(cell.place)),
      slot: u8(Int(cell.slot)),
      spell,
      link: previous,
      before,
      after,
    }
    :compensation(Compensation { spell, undone, undo_next, cell, restored }) => Fields {
      kind: 3,
      place: u8(Int(cell.place)),
      slot: u8(Int(cell.slot)),
      spell,
      link: undo_next,
      after: restored,
      undone,
    }
    :commit(spell) => Fields { kind: 4, spell }
    :end(spell) => Fields { kind: 5, spell }
    :checkpoint(next_spell) => Fields { kind: 6, spell: next_spell }
    :under_way(spell, last) => Fields { kind: 7, spell, link: last }
    :dirty(place, since) => Fields { kind: 8, place: u8(Int(place)), link: since }
    :checkpoint_end => Fields { kind: 9 }
  }
}

fn from_fields(fields: Fields) -> Entry? {
  Fields { spell, link, before, after, undone, .. } = fields
  place = try Place.all.get(fields.place)
  cell = Cell { place, slot: try Slot.all.get(fields.slot) }
  match fields.kind {
    1 => :begin(spell, try SpellName.all.get(fields.name), place)
    2 => :change(Change { spell, previous: link, cell, before, after })
    3 => :compensation(Compensation { spell, undone, undo_next: link, cell, restored: after })
    4 => :commit(spell)
    5 => :end(spell)
    6 => :checkpoint(spell)
    7 => :under_way(spell, link)
    8 => :dirty(place, link)
    9 => :checkpoint_end
    else => none
  }
}

pub fn encode(record: Record) -> [u8; record_size] {
  fields = to_fields(record.entry)
  var bytes = [u8(0); record_size]
  bytes.store_le32(0, record.lsn)
  bytes[4] = fields.kind
  bytes[5] = fields.place
  bytes[6] = fields.slot
  bytes[7] = fields.name
  bytes.store_le32(8, fields.spell)
  bytes.store_le32(12, fields.link)
  bytes.store_le32(16, fields.before)
  bytes.store_le32(20, fields.after)
  bytes.store_le32(24, fields.undone)
  checksum = crc.crc32c(0, bytes[..checksum_at])
  bytes.store_le32(checksum_at, checksum)
  bytes
}

// Returns none unless the bytes are one whole record.
pub fn decode(bytes: [u8]) -> Record? {
  claim if bytes.size != record_size { result is none }
  claim never panics
  claim terminates

  if bytes.size != record_size { return none }
  if crc.crc32c(0, bytes[..checksum_at]) != bytes.load_le32(checksum_at) { return none }
  entry = try from_fields(Fields {
    kind: bytes[4],
    place: bytes[5],
    slot: bytes[6],
    name: bytes[7],
    spell: bytes.load_le32(8),
    link: bytes.load_le32(12),
    before: bytes.load_le32(16),
    after: bytes.load_le32(20),
    undone: bytes.load_le32(24),
  })

  Record { lsn: bytes.load_le32(0), entry }
}

// A whole record is never mistaken for a torn one, or for another record.
pub proof fn reads_back(record: Record) { claim decode(encode(record)) == record }

// A record that was smudged in just one byte, even its last, is still refused.
pub proof fn one_wrong_byte_is_refused(whole: [u8; record_size], at: Int, byte: u8) {
  require decode(whole) is not none, 0 <= at < record_size, byte != whole[at]
  claim decode(whole.with_item_at(at, byte)) is none

  if at < checksum_at { crc.crc32c_shows_change(0, whole[..checksum_at], at, byte) }
}

// So is one in which only the first bytes are right, and the rest are inverted, as by a blackout.
pub proof fn smudge_is_refused(record: Record, smudged: [u8], kept: Int) {
  require 0 <= kept < record_size, is_smudge(encode(record), smudged, kept)
  claim decode(smudged) is none

  whole = encode(record)
  if kept < checksum_at {
    smudge_shifts_register(whole[..checksum_at], smudged[..checksum_at], kept, checksum_at)
    no_smudge_inverts_register(checksum_at - kept)
    prove whole.load_le32(checksum_at) == ~register(whole[..checksum_at], checksum_at)
    prove ~register(smudged[..checksum_at], checksum_at)
      != register(whole[..checksum_at], checksum_at)
  }
}

pub spec fn is_smudge(whole: [u8], smudged: [u8], kept: Int) -> Bool {
  smudged.size == whole.size and every i in 0..whole.size {
    smudged[i] == if i < kept { whole[i] } else { ~whole[i] }
  }
}
