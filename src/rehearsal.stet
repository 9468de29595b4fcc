// Runs an adventure or a recovery once, in peace, and keeps its writes.
//
// A blackout just stops a run, so storage then has the first few of those writes and no others.
import ./adventure { Adventure }
import ./cache { Capacity }
import ./events { Event, Watcher }
import ./mind { Mind }
import ./orders { Refusal }
import ./recovery
import ./script { BadLine, Line }
import ./spells { Spell }
import ./storage { Blackout, Journal, Storage, Written }
import ./tally { Tally }

// A write, and what had happened by the time that it began.
pub data Turn { written: Written, tally: Tally, commit_count: Size }

pub data Rehearsal {
  turns: List<Turn> = [],
  tally: Tally = Tally {},
  commits: List<Spell> = [],  // As they were announced.
}

pub Rehearsal is Watcher {
  fn see(edit self, event: Event) {
    @tally.count(event)
    if event is :committed(_, spell) { @commits.push(spell) }
  }
}

pub Rehearsal is Journal {
  fn note(edit self, written: Written) {
    @turns.push(Turn { written, tally: @tally, commit_count: @commits.size })
  }
}

// Fails with a BadLine if the wizard refuses an order.
pub fn of_adventure(lines: [Line], capacity: Capacity) -> Rehearsal {
  var rehearsal = Rehearsal {}, adventure = Adventure.new(capacity)
  with Watcher, Journal = edit rehearsal {
    for Line { number, order } in lines {
      adventure.obey(order) catch failure {
        match failure {
          Blackout(_) => panic("a blackout needs a fuse")
          Refusal(refusal) => fail BadLine { number, refusal }
        }
      }
    }
  }

  rehearsal
}

pub fn recover(edit storage: Storage, capacity: Capacity, edit rehearsal: Rehearsal) -> Mind {
  with Watcher, Journal = edit rehearsal { recovery.recover(edit storage, capacity) }
}
