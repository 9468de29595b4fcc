// Counts what recoveries had to do.
import ./events { Event, Watcher }
import ./record { Record }

pub data Tally {
  torn: Int = 0,
  redone: Int = 0,
  already_done: Int = 0,
  undone: Int = 0,
  already_undone: Int = 0,
}

pub fn Tally.add(edit self, other: Tally, times: Int = 1) {
  @torn += times * other.torn
  @redone += times * other.redone
  @already_done += times * other.already_done
  @undone += times * other.undone
  @already_undone += times * other.already_undone
}

pub fn Tally.count(edit self, event: Event) {
  match event {
    :found_torn(_, _) => @torn += 1
    :redone(_, _, _) => @redone += 1
    :overtaken(count) => @redone += count
    :already_done(_, _, _) => @already_done += 1
    :drafted(Record { entry: :compensation(_), .. }) => @undone += 1
    :already_undone(_) => @already_undone += 1
    else => {}
  }
}

pub Tally is Watcher {
  fn see(edit self, event: Event) { @count(event) }
}
