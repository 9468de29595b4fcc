// The few pages that the wizard can keep in his head.
//
// A page can be pushed out while it holds half of a spell, and needn't be written when a spell
// commits. Databases call those policies "steal" and "no-force". The first is why recovery has to
// undo, and the second is why it has to redo.
import ./dungeon { Cell, Dungeon, Place, place_count }
import ./events { Watcher }
import ./notebook { Notebook }
import ./record { Lsn }
import ./storage { Page, Storage, is_undisturbed }

pub type Capacity = Int where 1 <= it <= place_count

pub data Frame {
  place: Place,
  page: Page,
  dirty_since: Lsn?,  // The first change that the page in storage lacks.
  last_used: Int,
}

pub type Cache {
  pub readonly capacity: Capacity,
  pub readonly frames: List<Frame> = [],
  positions: [u8?; place_count] = [none; place_count],  // Where each place is among the frames.
  clock: Int = 0,
}

pub fn Cache.new(capacity: Capacity) -> Cache { Cache { capacity } }

pub inline fn Cache.fetch(
  edit self,
  edit notebook: Notebook,
  edit storage: Storage,
  place: Place,
) -> Page {
  index = @positions[Int(place)] else @bring_in(edit notebook, edit storage, place)
  @clock += 1
  @frames[index].last_used = @clock
  @frames[index].page
}

// Makes the change that the record at `lsn` describes. Its page must just have been fetched.
pub fn Cache.apply(edit self, cell: Cell, value: u32, lsn: Lsn) {
  edit frame = @frames[@positions[Int(cell.place)] else panic("it wasn't fetched")]
  frame.page.slots[Int(cell.slot)] = value
  frame.page.lsn = lsn
  frame.dirty_since = frame.dirty_since else lsn
}

pub fn Cache.flush(edit self, edit notebook: Notebook, edit storage: Storage) {
  claim if succeeds { is_undisturbed() }

  for edit frame in @frames { frame.write_back(edit notebook, edit storage) }
}

// The dungeon as the wizard would find it. Unlike `fetch`, this disturbs nothing.
pub fn Cache.peek(self, storage: Storage) -> Dungeon {
  var dungeon = storage.dungeon()
  for frame in @frames { dungeon.pages[Int(frame.place)] = frame.page.slots }
  dungeon
}

// Returns the position of a new frame, after pushing out the least recently used if need be.
fn Cache.bring_in(edit self, edit notebook: Notebook, edit storage: Storage, place: Place) -> u8 {
  if @frames.is_empty() { @frames.reserve(@capacity) }
  if @frames.size == @capacity and @frames.find_min_by(frame => frame.last_used) is some(oldest) {
    @frames[oldest].write_back(edit notebook, edit storage)
    @positions[Int(@frames[@frames.size - 1].place)] = u8(oldest)
    evicted = @frames.swap_remove(oldest)
    @positions[Int(evicted.place)] = none
    Watcher.see(:evicted(evicted.place))
  }

  index = u8(@frames.size)
  @positions[Int(place)] = index
  @frames.push(Frame { place, page: storage.page(place), dirty_since: none, last_used: @clock })
  Watcher.see(:loaded(place))
  index
}

fn Frame.write_back(edit self, edit notebook: Notebook, edit storage: Storage) {
  if @dirty_since is none { return }
  notebook.force(edit storage, @page.lsn)
  storage.write_page(@place, @page)
  Watcher.see(:wrote(:page(@place, @page.lsn)))
  @dirty_since = none
}
