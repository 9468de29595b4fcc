// The few pages that the wizard can keep in his head.
//
// A page can be pushed out while it holds half of a spell, and needn't be written when a spell
// commits. Databases call those policies "steal" and "no-force". The first is why recovery has to
// undo, and the second is why it has to redo.
import ./bookmark
import ./dungeon { Cell, Dungeon, Place, place_count }
import ./events { Watcher }
import ./history { effect, is_true_to, leaves_alone }
import ./ledger { has_no_commit }
import ./notebook { Notebook, only_wrote }
import ./record { Entry, Lsn }
import ./storage { Page, Storage, is_undisturbed }

pub type Capacity = Int where 1 <= it <= place_count

pub data Frame {
  place: Place,
  page: Page,
  dirty_since: Lsn?,  // The first change that the page in storage lacks.
  last_used: Int,
}

pub type Cache {
  pub readonly capacity: Capacity,
  pub readonly frames: List<Frame> = [],
  positions: [u8?; place_count] = [none; place_count],  // Where each place is among the frames.
  clock: Int = 0,
}
  claim every index, frame in @frames { @positions[Int(frame.place)] == index }
  claim every place: Place {
    if @positions[Int(place)] is some(index) { @frames.get(index)?.place == place }
  }

pub spec fn Cache.frame(self, place: Place) -> Frame? { @frames.get(try @positions[Int(place)]) }

// The page as the wizard would find it.
pub spec fn Cache.page(self, storage: Storage, place: Place) -> Page {
  if @frame(place) is some(frame) { frame.page } else { storage.page(place) }
}

pub spec fn Cache.dirty_since(self, place: Place) -> Lsn? { try @frame(place)?.dirty_since }

// Its page is true to the log, and `dirty_since` is right about what the stored one lacks.
pub spec fn Frame.is_sound(self, log: [Entry], stored: Page) -> Bool {
  is_true_to(log, @place, @page) and stored.lsn <= @page.lsn and match @dirty_since {
    some(since) => since <= log.size and leaves_alone(log, @place, stored.lsn, since - 1)
    none => @page == stored
  }
}

pub spec fn Cache.is_sound(self, notebook: Notebook, storage: Storage) -> Bool {
  has_no_commit(notebook.log(storage), storage.log().size)
    and notebook.follows(storage)
    and every place: Place {
      if @frame(place) is some(frame) { frame.is_sound(notebook.log(storage), storage.page(place)) }
    }
}

// No page lacks a change from the first `count` records.
pub spec fn Cache.is_current(self, log: [Entry], storage: Storage, count: Int) -> Bool {
  every place: Place { leaves_alone(log, place, @page(storage, place).lsn, count) }
}

pub spec fn Cache.looks_like(self, other: Cache, storage: Storage) -> Bool {
  every place: Place {
    @page(storage, place) == other.page(storage, place)
      and @dirty_since(place) == other.dirty_since(place)
  }
}

pub fn Cache.new(capacity: Capacity) -> Cache {
  claim every place: Place { result.frame(place) is none }

  Cache { capacity }
}

pub inline fn Cache.fetch(
  edit self,
  edit notebook: Notebook,
  edit storage: Storage,
  place: Place,
) -> Page {
  spec was_sound = old @is_sound(notebook, storage)
  claim if was_sound { storage.keeps_promise(old storage) }
  claim if was_sound and succeeds {
    @is_sound(notebook, storage)
      and only_wrote(old notebook, old storage, notebook, storage)
      and every other: Place { @page(storage, other) == (old self).page(old storage, other) }
  }

  claim if succeeds { @frame(place)?.page == result }

  // With room for every page, none is ever written.
  claim if @capacity == place_count {
    succeeds
      and identical(notebook, old notebook)
      and identical(storage, old storage)
      and @looks_like(old self, storage)
  }

  claim if succeeds { is_undisturbed() }

  index = @positions[Int(place)] else @bring_in(edit notebook, edit storage, place)
  @clock += 1
  @frames[index].last_used = @clock
  @frames[index].page
}

// Makes the change that the record at `lsn` describes. Its page must just have been fetched.
pub fn Cache.apply(edit self, cell: Cell, value: u32, lsn: Lsn) {
  claim @has_applied(old self, cell, value, lsn)

  edit frame = @frames[@positions[Int(cell.place)] else panic("it wasn't fetched")]
  frame.page.slots[Int(cell.slot)] = value
  frame.page.lsn = lsn
  frame.dirty_since = frame.dirty_since else lsn
}

pub spec fn Cache.has_applied(self, before: Cache, cell: Cell, value: u32, lsn: Lsn) -> Bool {
  frame = before.frame(cell.place) else return false
  page = Page { lsn, slots: frame.page.slots.with_item_at(Int(cell.slot), value) }
  @frame(cell.place) == Frame { ..frame, page, dirty_since: frame.dirty_since else lsn }
    and every other: Place { other == cell.place or @frame(other) == before.frame(other) }
}

// Making the first change that any page lacks stamps that page, and keeps it true to the log.
pub proof fn applying_is_sound(
  before: Cache,
  after: Cache,
  notebook: Notebook,
  storage: Storage,
  cell: Cell,
  value: u32,
  lsn: Lsn,
) {
  require before.is_sound(notebook, storage), after.has_applied(before, cell, value, lsn)
  require before.page(storage, cell.place).lsn < lsn <= notebook.log(storage).size
  require before.is_current(notebook.log(storage), storage, lsn - 1)
  require effect(notebook.log(storage)[lsn - 1]) == (cell, value)
  claim after.is_sound(notebook, storage) and after.is_current(notebook.log(storage), storage, lsn)

  history.change_keeps_true(
    notebook.log(storage),
    before.page(storage, cell.place),
    cell,
    value,
    lsn,
  )
}

// Writes every dirty page, or only the one that's named. That doesn't count as using a page.
pub fn Cache.flush(edit self, edit notebook: Notebook, edit storage: Storage, only: Place? = none) {
  claim every place: Place {
    if only is none or only == place {
      fails or @has_flushed(storage, old self, old storage, place)
    } else {
      @has_spared(storage, old self, old storage, place)
    }
  }

  claim if succeeds { is_undisturbed() }

  spec was_sound = old @is_sound(notebook, storage)
  claim if was_sound { storage.keeps_promise(old storage) }
  claim if was_sound and succeeds {
    @is_sound(notebook, storage)
      and only_wrote(old notebook, old storage, notebook, storage)
      and every place: Place { @page(storage, place) == (old self).page(old storage, place) }
  }

  for index in 0..@frames.size {
    invariant @positions == old @positions
    invariant every place: Place {
      is_done = @positions[Int(place)] is some(position) and position < index
      if is_done and (only is none or only == place) {
        @has_flushed(storage, old self, old storage, place)
      } else {
        @has_spared(storage, old self, old storage, place)
      }
    }

    invariant if was_sound {
      @is_sound(notebook, storage)
        and only_wrote(old notebook, old storage, notebook, storage)
        and every place: Place { @page(storage, place) == (old self).page(old storage, place) }
    }

    if only is none or only == @frames[index].place {
      @write_back(edit notebook, edit storage, index)
    }
  }
}

// The page is just as it was, in memory and in storage.
pub spec fn Cache.has_spared(
  self,
  now: Storage,
  before: Cache,
  was: Storage,
  place: Place,
) -> Bool {
  @frame(place) == before.frame(place) and now.page(place) == was.page(place)
}

// If the page was dirty, storage now has it. It's still in memory, clean, and has kept its turn.
pub spec fn Cache.has_flushed(
  self,
  now: Storage,
  before: Cache,
  was: Storage,
  place: Place,
) -> Bool {
  if before.frame(place) is some(frame) and frame.dirty_since is not none {
    @frame(place) == Frame { ..frame, dirty_since: none } and now.page(place) == frame.page
  } else {
    @has_spared(now, before, was, place)
  }
}

// The last record whose change the page has, whether it's in memory or only in storage.
pub fn Cache.stamp(self, storage: Storage, place: Place) -> Lsn {
  claim result == @page(storage, place).lsn

  if @positions[Int(place)] is some(index) {
    @frames[index].page.lsn
  } else {
    storage.page(place).lsn
  }
}

// The dungeon as the wizard would find it. Unlike `fetch`, this disturbs nothing.
pub fn Cache.peek(self, storage: Storage) -> Dungeon {
  claim every place: Place { result.pages[Int(place)] == @page(storage, place).slots }

  var dungeon = storage.dungeon()
  for index, frame in @frames {
    invariant every place: Place {
      is_done = @positions[Int(place)] is some(position) and position < index
      dungeon.pages[Int(place)]
        == if is_done { @page(storage, place).slots } else { storage.page(place).slots }
    }

    dungeon.pages[Int(frame.place)] = frame.page.slots
  }

  dungeon
}

// Returns the position of a new frame, after pushing out the least recently used if need be.
fn Cache.bring_in(edit self, edit notebook: Notebook, edit storage: Storage, place: Place) -> u8 {
  proved require @frame(place) is none

  spec was_sound = old @is_sound(notebook, storage)
  claim if was_sound { storage.keeps_promise(old storage) }
  claim if was_sound and succeeds {
    @is_sound(notebook, storage)
      and only_wrote(old notebook, old storage, notebook, storage)
      and every other: Place { @page(storage, other) == (old self).page(old storage, other) }
  }

  claim if succeeds { @positions[Int(place)] == result }
  claim if @capacity == place_count {
    succeeds
      and identical(notebook, old notebook)
      and identical(storage, old storage)
      and @looks_like(old self, storage)
  }

  claim if succeeds { is_undisturbed() }

  proof pigeonhole_in_range(
    @frames.map(frame => frame.place) + [place],
    it => Int(it),
    0,
    place_count,
  )
  if @frames.is_empty() { @frames.reserve(@capacity) }
  if @frames.size == @capacity and @frames.find_min_by(frame => frame.last_used) is some(oldest) {
    @write_back(edit notebook, edit storage, oldest)
    @positions[Int(@frames[@frames.size - 1].place)] = u8(oldest)
    evicted = @frames.swap_remove(oldest)
    @positions[Int(evicted.place)] = none
    Watcher.see(:evicted(evicted.place))
  }

  proof history.pages_stay_true(storage.log(), notebook.log(storage))
  index = u8(@frames.size)
  @positions[Int(place)] = index
  @frames.push(Frame { place, page: storage.page(place), dirty_since: none, last_used: @clock })
  Watcher.see(:loaded(place))
  index
}

fn Cache.write_back(edit self, edit notebook: Notebook, edit storage: Storage, index: Size) {
  claim if succeeds { is_undisturbed() }
  claim if succeeds {
    @positions == old @positions
      and @frames
        == (old @frames).with_item_at(index, Frame { ..(old @frames)[index], dirty_since: none })
  }

  spec was_sound = old @is_sound(notebook, storage)
  claim if was_sound { storage.keeps_promise(old storage) }
  claim if was_sound and succeeds {
    @is_sound(notebook, storage)
      and only_wrote(old notebook, old storage, notebook, storage)
      and every place: Place { @page(storage, place) == (old self).page(old storage, place) }
  }

  Frame { place, page, dirty_since, .. } = @frames[index]
  if dirty_since is none { return }
  prove @frame(place) == @frames[index]
  if storage.skipped != :write_ahead { notebook.force(edit storage, page.lsn) }
  proof history.pages_stay_true(storage.log(), notebook.log(storage))
  proof bookmark.stays_safe_as_page_is_written(
    storage.bookmark,
    storage.log(),
    storage.pages,
    place,
    page,
  )
  storage.write_page(place, page)
  Watcher.see(:wrote(:page(place, page.lsn)))
  @frames[index].dirty_since = none
}
