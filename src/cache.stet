// The few pages that the wizard can keep in his head.
//
// A page can be pushed out while it holds half of a spell, and needn't be written when a spell
// commits. Databases call those policies "steal" and "no-force". The first is why recovery has to
// undo, and the second is why it has to redo.
import ./dungeon { Cell, Dungeon, Place, place_count }
import ./events { Watcher }
import ./notebook { Notebook }
import ./record { Lsn }
import ./storage { Page, Storage }

pub type Capacity = Int where 1 <= it <= place_count

pub data Frame {
  place: Place,
  page: Page,
  dirty_since: Lsn?,  // The first change that the page in storage lacks.
  last_used: Int,
}

pub type Cache { pub readonly capacity: Capacity, pub readonly frames: List<Frame>, clock: Int }

pub fn Cache.new(capacity: Capacity) -> Cache { Cache { capacity, frames: [], clock: 0 } }

pub fn Cache.fetch(
  edit self,
  edit notebook: Notebook,
  edit storage: Storage,
  place: Place,
) -> Page {
  index = @bring_in(edit notebook, edit storage, place)
  @frames[index].page
}

// Makes the change that the record at `lsn` describes. Its page must just have been fetched.
pub fn Cache.apply(edit self, cell: Cell, value: u32, lsn: Lsn) {
  edit frame = @frames.first_where(it => it.place == cell.place) else panic("it wasn't fetched")
  frame.page.slots[Int(cell.slot)] = value
  frame.page.lsn = lsn
  frame.dirty_since = frame.dirty_since else lsn
}

pub fn Cache.flush(edit self, edit notebook: Notebook, edit storage: Storage) {
  for edit frame in @frames { frame.write_back(edit notebook, edit storage) }
}

// The dungeon as the wizard would find it. Unlike `fetch`, this disturbs nothing.
pub fn Cache.peek(self, storage: Storage) -> Dungeon {
  var dungeon = storage.dungeon()
  for frame in @frames { dungeon.pages[Int(frame.place)] = frame.page.slots }
  dungeon
}

// Returns the position of the place's frame, after pushing out the least recently used if need be.
fn Cache.bring_in(edit self, edit notebook: Notebook, edit storage: Storage, place: Place) -> Int {
  @clock += 1
  if @frames.find_where(frame => frame.place == place) is some(index) {
    @frames[index].last_used = @clock
    return index
  }

  if @frames.size == @capacity and @frames.find_min_by(frame => frame.last_used) is some(oldest) {
    @frames[oldest].write_back(edit notebook, edit storage)
    evicted = @frames.swap_remove(oldest)
    Watcher.see(:evicted(evicted.place))
  }

  @frames.push(Frame { place, page: storage.page(place), dirty_since: none, last_used: @clock })
  Watcher.see(:loaded(place))
  @frames.size - 1
}

fn Frame.write_back(edit self, edit notebook: Notebook, edit storage: Storage) {
  if @dirty_since is none { return }
  notebook.force(edit storage, @page.lsn)
  storage.write_page(@place, @page)
  Watcher.see(:wrote(:page(@place, @page.lsn)))
  @dirty_since = none
}
