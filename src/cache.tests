import ./events { Event }

type Rig { cache: Cache, notebook: Notebook, storage: Storage }

fn Rig.new(capacity: Capacity) -> Rig {
  storage = Storage.new()
  Rig { cache: Cache.new(capacity), notebook: Notebook.resume(storage), storage }
}

fn Rig.touch(edit self, place: Place) { _ = @cache.fetch(edit @notebook, edit @storage, place) }

// The cache only cares about a record's number, so any entry will do.
fn Rig.set_gold(edit self, place: Place, gold: u32) {
  @touch(place)
  @cache.apply(Cell { place, slot: :gold }, gold, @notebook.draft(:checkpoint_end))
}

test "the least recently used page is pushed out, after the records of its changes" {
  var rig = Rig.new(2)
  rig.set_gold(:gate, 1)
  rig.set_gold(:hall, 2)
  rig.set_gold(:gate, 3)
  rig.touch(:well)

  expect Watcher.see.calls.last_items(5).map(call => call.args.event) == [
    Event.wrote(:record(1)),
    :wrote(:record(2)),
    :wrote(:page(:hall, 2)),
    :evicted(:hall),
    :loaded(:well),
  ]
  expect rig.cache.frames.map(frame => frame.dirty_since) == [1, none]
}

test "a clean page is pushed out without a write" {
  var rig = Rig.new(1)
  rig.touch(:gate)
  rig.touch(:hall)
  expect Watcher.see.calls.all(call => call.args.event is not :wrote(_))
}

test "a cache of any size agrees with a plain dungeon" (
  capacity: Capacity,
  sets: List<(Place, u32)>,
) {
  var rig = Rig.new(capacity), plain = Dungeon.at_start()
  for (place, gold) in sets {
    rig.set_gold(place, gold)
    plain.at(place, :gold) = gold
    expect rig.cache.peek(rig.storage) == plain and rig.cache.frames.size <= capacity
    expect rig.storage.pages.all(page => page.lsn <= rig.storage.record_count())
  }

  rig.cache.flush(edit rig.notebook, edit rig.storage)
  expect rig.storage.dungeon() == plain
}
