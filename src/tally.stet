// Counts what recoveries had to do.
import ./events { Event, Watcher }
import ./record { Record }

pub data Tally {
  torn: Int = 0,
  redone: Int = 0,
  already_done: Int = 0,
  undone: Int = 0,
  already_undone: Int = 0,
}

// Shared recoveries let a deep search count more than an Int can hold.
pub data TooManyToCount {}

pub fn add_to(edit total: Int, count: Int, times: Int = 1) {
  total = Int.of(i128(total) + i128(count) * times) else fail TooManyToCount {}
}

pub fn Tally.add(edit self, other: Tally, times: Int = 1) {
  add_to(edit @torn, other.torn, times)
  add_to(edit @redone, other.redone, times)
  add_to(edit @already_done, other.already_done, times)
  add_to(edit @undone, other.undone, times)
  add_to(edit @already_undone, other.already_undone, times)
}

pub fn Tally.count(edit self, event: Event) {
  match event {
    :found_torn(_, _) => @torn += 1
    :redone(_, _, _) => @redone += 1
    :overtaken(count) => @redone += count
    :already_done(_, _, _) => @already_done += 1
    :drafted(Record { entry: :compensation(_), .. }) => @undone += 1
    :already_undone(_) => @already_undone += 1
    else => {}
  }
}

pub Tally is Watcher {
  fn see(edit self, event: Event) { @count(event) }
}
