// Counts what recoveries had to do.
import ./events { Event, Watcher }
import ./record { Record }

// Shared recoveries let a deep search count more than an Int can hold. But in any that's allowed, a
// run is shared by under 2^64 trials, so to outgrow this it would have to go on for centuries.
pub type Count = i128

pub data Tally {
  torn: Count = 0,
  redone: Count = 0,
  already_done: Count = 0,
  undone: Count = 0,
  already_undone: Count = 0,
}

pub fn Tally.add(edit self, other: Tally, times: Count = 1) {
  @torn += other.torn * times
  @redone += other.redone * times
  @already_done += other.already_done * times
  @undone += other.undone * times
  @already_undone += other.already_undone * times
}

pub fn Tally.count(edit self, event: Event) {
  match event {
    :found_torn(_, _) => @torn += 1
    :redone(_, _, _) => @redone += 1
    :overtaken(count) => @redone += count
    :passed_over(_, _, _, _) => @already_done += 1
    :drafted(Record { entry: :compensation(_), .. }) => @undone += 1
    :already_undone(_) => @already_undone += 1
    else => {}
  }
}

pub Tally is Watcher {
  fn see(edit self, event: Event) { @count(event) }
}
