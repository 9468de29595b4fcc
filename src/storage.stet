// Simulated storage: all that survives a blackout.
//
// It holds the notebook, one page for each place, and a bookmark on the last checkpoint. There are
// four ways to write to it, and a blackout can strike at any of them.
//
// Only the end of the notebook can be torn, so only that is kept as bytes. Once a whole record has
// been written after it, a record is checked and decoded for good, and nothing can change it. A
// very long notebook can also begin with bound volumes.
import ./bookmark
import ./dungeon { Dungeon, Place, Slots, place_count, slot_count }
import ./history { is_true_to }
import ./ledger { is_lawful, settled }
import ./record {
  Entry, Lsn, Record, decode, encode, no_record, reads_back, record_size, smudge_is_refused,
}
import ./rule { Rule }
import ./volume { Volume }

part proofs/storage

// `lsn` is the last record whose change the page has.
pub data Page { lsn: Lsn, slots: Slots }

pub type Write = record(Lsn) | page(Place, Lsn) | bookmark(Lsn) | trim

// What a blackout leaves of the record that was being written. Other writes don't tear.
pub type Tear =
  | nothing
  | cut(Kept)      // The first bytes, and no more.
  | smudged(Kept)  // A record of the full size, in which only the first bytes are right.

pub type Kept = Int where 1 <= it < record_size

// A blackout that's waiting to happen, once `writes_left` more writes have succeeded.
pub data Fuse { writes_left: Size, tear: Tear = :nothing }

pub data Blackout { write: Write, tear: Tear }

// Does some work on storage that has no fuse, so that no blackout can stop it.
pub fn in_peace<T, E>(work: fn() -> T fails Blackout | E) -> T fails E {
  work() catch Blackout(_) { panic("a blackout needs a fuse") }
}

// A write that succeeded, with all that's needed to repeat it.
pub type Written = record(Record) | page(Place, Page) | bookmark(Lsn) | trim

pub fn Written.label(self) -> Write {
  match self {
    :record(record) => :record(record.lsn)
    :page(place, page) => :page(place, page.lsn)
    :bookmark(lsn) => :bookmark(lsn)
    :trim => :trim
  }
}

// Storage itself reports every write here, so none can go unnoticed.
pub port Journal {
  note(written: Written)
}

pub data NoJournal {}

pub NoJournal is Journal {
  fn note(self, _written: Written) {}
}

default Journal = NoJournal {}

// No write has been struck by a blackout so far.
pub spec fn is_undisturbed() -> Bool {
  Storage.append never failed and Storage.attempt never failed
}

// Enough to put storage back as it was, since records are only ever added.
pub data Mark { notebook_size: Int, pages: [Page; place_count], bookmark: Lsn }

pub type Storage {
  pub readonly volumes: List<Volume> = [],
  pub readonly bound_count: Size = 0,  // How many records those have.
  earlier: List<Entry> = [],
  // The last whole record, and whatever a blackout left after it.
  pub readonly ending: List<u8> = [],
  pub readonly pages: [Page; place_count],
  pub readonly bookmark: Lsn = no_record,
  pub fuse: Fuse? = none,
  // The rule that the wizard skips, in a lesson. It's kept here since it outlasts every blackout.
  pub readonly skipped: Rule?,
}

// The whole records, in order. Record number n is at index n - 1.
pub spec fn Storage.log(self) -> [Entry] { whole_entries(@volumes, @earlier, @ending) }

// It's readable volumes and whole records, followed by at most one that's torn.
pub spec fn Storage.is_legible(self) -> Bool {
  claim if result { @bound_count <= @log().size }

  is_shelved(@volumes, @bound_count) and ends_legibly(@bound_count, @earlier.size, @ending)
}

pub spec fn Storage.is_untorn(self) -> Bool {
  @is_legible()
    and (@bound_count + @earlier.size) * record_size + @ending.size == @log().size * record_size
    and @ending.size <= record_size
}

// What has to be true of storage at every moment, since a blackout can strike at any. A lesson's
// storage never counts as sound, so the claims that rest on this promise nothing of it.
pub spec fn Storage.is_sound(self) -> Bool {
  // This is the write-ahead rule in full: a page has no change that the notebook lacks.
  (every place: Place { is_true_to(@log(), place, @page(place)) })
    and @is_legible()
    and is_lawful(@log())
    and bookmark.is_safe(@bookmark, @log(), @pages)
    and (@bookmark == no_record or @bookmark > @bound_count)
    and ledger.is_at_rest(bound_entries(@volumes))
    and @skipped is none
}

// The dungeon that the spells whose commits are in storage have made.
pub spec fn Storage.promised(self) -> Dungeon { settled(@log()) }

pub spec fn Storage.is_unharmed(self) -> Bool { @is_sound() and @promised().is_intact() }

pub spec fn Storage.keeps_promise(self, before: Storage) -> Bool {
  @is_sound() and @promised() == before.promised()
}

pub fn Storage.new(skipped: Rule? = none) -> Storage {
  claim if skipped is none { result.is_sound() }
  claim result.skipped == skipped and result.is_untorn() and result.log() == []
  claim every place: Place {
    result.page(place) == Page { lsn: no_record, slots: Dungeon.at_start().pages[Int(place)] }
  }

  var pages = [Page { lsn: no_record, slots: [0; slot_count] }; place_count]
  for index, slots in Dungeon.at_start().pages { pages[index].slots = slots }
  Storage { pages, skipped }
}

// Adds records that were written elsewhere, with no blackout among them.
pub fn Storage.shelve(edit self, take volume: Volume) {
  require @notebook_size() == @bound_count * record_size, volume.start.lsn == @bound_count + 1
  claim if (old self).is_untorn() and volume.is_readable() {
    @is_untorn() and @log() == (old self).log() + volume.log()
  }

  @bound_count += volume.record_count
  proof shelving_adds_records(@volumes, old @bound_count, volume)
  @volumes.push(volume)
}

// How many bytes have been written to the notebook.
pub fn Storage.notebook_size(self) -> Int { @decoded_count() * record_size + @ending.size }

fn Storage.decoded_count(self) -> Int { @bound_count + @earlier.size }

// Counts a smudged record, until that's trimmed.
pub fn Storage.record_count(self) -> Int { @decoded_count() + @ending.size / record_size }

// Returns none if the record is missing or torn.
pub fn Storage.read_record(self, lsn: Int) -> Record? {
  claim if @is_legible() { result?.entry == @log().get(lsn - 1) }

  if not 1 <= lsn <= @record_count() { return none }
  if lsn <= @bound_count { return Record { lsn: u32(lsn), entry: @bound_entry(lsn) } }
  if @earlier.get(lsn - 1 - @bound_count) is some(entry) { return Record { lsn: u32(lsn), entry } }
  found = try decode(@ending.chunk(lsn - 1 - @decoded_count(), record_size))
  if found.lsn == lsn { found } else { none }
}

// This unpacks a whole volume, so read runs of records from `volumes`.
fn Storage.bound_entry(self, lsn: Int) -> Entry {
  claim if @is_legible() { @log().get(lsn - 1) == result }

  index = @volumes.partition_point(volume => volume.start.lsn <= lsn) - 1
  volume = @volumes[index]

  volume.entries()[lsn - volume.start.lsn]
}

// Reads a record that has to be whole. This is recovery's inner loop.
pub inline fn Storage.entry(self, lsn: Int) -> Entry {
  claim if @is_legible() { @log().get(lsn - 1) == result }

  @earlier.get(lsn - 1 - @bound_count) else @entry_elsewhere(lsn)
}

fn Storage.entry_elsewhere(self, lsn: Int) -> Entry {
  @read_record(lsn)?.entry else panic("record {lsn} is damaged, but only the last can be torn")
}

// Returns how many bytes a half-written final record has left, or 0 if there's none.
pub fn Storage.torn_size(self) -> Size {
  claim if @is_legible() { result == @notebook_size() - @log().size * record_size }
  claim if @is_legible() { (result == 0) == @is_untorn() }

  if @ending.size % record_size > 0 { return @ending.size % record_size }
  if @ending.size > 0 and @read_record(@record_count()) is none { record_size } else { 0 }
}

pub fn Storage.whole_record_count(self) -> Int { (@notebook_size() - @torn_size()) / record_size }

pub fn Storage.page(self, place: Place) -> Page { @pages[Int(place)] }

// The pages as they are, which may be behind the notebook or hold half of a spell.
pub fn Storage.dungeon(self) -> Dungeon {
  claim every place: Place { result.pages[Int(place)] == @page(place).slots }

  var pages = [[u32(0); slot_count]; place_count]
  for index, page in @pages { pages[index] = page.slots }
  Dungeon { pages }
}

pub fn Storage.append(edit self, record: Record) {
  require @notebook_size() == (Int(record.lsn) - 1) * record_size, @ending.size <= record_size
  claim if succeeds { @ending == encode(record) and @record_count() == record.lsn }

  // It keeps every record that was there, even if the write is torn.
  claim @volumes == old @volumes and @earlier[..old @earlier.size] == old @earlier
  claim if fails { @ending[..old @ending.size] == old @ending }
  claim if succeeds and old @ending.size > 0 {
    @earlier.last() == old @read_record(@record_count())?.entry
  }

  // A whole record is added to the log, and a torn one never is.
  claim if (old self).is_untorn() {
    if succeeds {
      @is_untorn() and @log() == (old self).log() + [record.entry]
    } else {
      @is_legible() and @log() == (old self).log()
    }
  }

  claim @pages == old @pages and @bookmark == old @bookmark

  proof reads_back(record)
  if burn(edit @fuse) is some(tear) {
    add_torn(edit @ending, record, tear)
    fail Blackout { write: :record(record.lsn), tear }
  }

  if not @ending.is_empty() {
    entry = @entry(@record_count())
    @earlier.push(entry)
    @ending.clear()
  }

  @ending.extend(encode(record))
  Journal.note(:record(record))
}

pub fn Storage.write_page(edit self, place: Place, page: Page) {
  // This is the write-ahead rule: the notebook first, and then the page.
  proved require page.lsn <= @record_count() or @skipped == :write_ahead

  @attempt(:page(place, page.lsn))
  @pages[Int(place)] = page
  Journal.note(:page(place, page))
}

pub fn Storage.write_bookmark(edit self, lsn: Lsn) {
  @attempt(:bookmark(lsn))
  @bookmark = lsn
  Journal.note(:bookmark(lsn))
}

pub fn Storage.trim_torn_record(edit self) {
  // It discards the torn record, and no whole one.
  claim if (old self).is_legible() {
    @is_legible() and @log() == (old self).log() and (fails or @is_untorn())
  }

  claim @pages == old @pages and @bookmark == old @bookmark

  @attempt(:trim)
  @ending.truncate(@ending.size - @torn_size())
  Journal.note(:trim)
}

pub fn Storage.repeat(edit self, written: Written) {
  match written {
    :record(record) => @append(record)
    :page(place, page) => {
      if page.lsn > @record_count() and @skipped != :write_ahead {
        panic("writes are repeated in their order")
      }

      @write_page(place, page)
    }
    :bookmark(lsn) => @write_bookmark(lsn)
    :trim => @trim_torn_record()
  }
}

pub fn Storage.mark(self) -> Mark {
  Mark { notebook_size: @notebook_size(), pages: @pages, bookmark: @bookmark }
}

// Takes back every write since the mark, so that the checker can try something else from there.
pub fn Storage.rewind(edit self, mark: Mark) {
  require mark.notebook_size % record_size == 0, 0 <= mark.notebook_size <= @notebook_size()
  require @volumes.is_empty()

  last = @read_record(mark.notebook_size / record_size)
  @ending.clear()
  if last is some(record) { @ending.extend(encode(record)) }
  @earlier.truncate((mark.notebook_size - @ending.size) / record_size)
  @pages = mark.pages
  @bookmark = mark.bookmark
}

// Begins a write that happens whole or not at all.
fn Storage.attempt(edit self, write: Write) {
  if burn(edit @fuse) is not none { fail Blackout { write, tear: :nothing } }
}

// Counts one write against the fuse, and returns its tear if the blackout strikes now.
fn burn(edit fuse: Fuse?) -> Tear? {
  lit = try fuse
  if lit.writes_left == 0 {
    fuse = none
    return lit.tear
  }

  fuse = Fuse { ..lit, writes_left: lit.writes_left - 1 }
  none
}

fn add_torn(edit ending: List<u8>, record: Record, tear: Tear) {
  claim old ending.size <= ending.size <= old ending.size + record_size
  claim ending[..old ending.size] == old ending and decode(ending[old ending.size..]) is none

  bytes = encode(record)
  match tear {
    :nothing => {}
    :cut(kept) => ending.extend(bytes[..kept])
    :smudged(kept) => {
      ending.extend(bytes)
      for edit byte in ending[ending.size - record_size + kept..] { byte = ~byte }
      proof smudge_is_refused(record, ending[old ending.size..], kept)
    }
  }
}
