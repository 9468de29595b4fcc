// Runs an adventure, a recovery or the sequel once, in peace, and keeps its writes.
//
// A blackout just stops a run, so storage then has the first few of those writes and no others.
import ./adventure { Adventure }
import ./cache { Capacity }
import ./events { Event, Watcher }
import ./mind { Mind }
import ./orders { Refusal }
import ./recovery
import ./rule { Rule }
import ./script { BadLine, Line }
import ./spells { Spell }
import ./storage { Journal, Storage, Written, in_peace }
import ./tally { Tally }
import ./wizard { Wizard }

// A write, and what had happened by the time that it began.
pub data Turn { written: Written, tally: Tally, commit_count: Size }

pub data Rehearsal {
  is_sequel: Bool = false,
  turns: List<Turn> = [],
  tally: Tally = Tally {},
  commits: List<Spell> = [],  // As they were announced.
}

// The spells that were announced after write number `index`, counting from 1, and before the next.
pub fn Rehearsal.commits_after(self, index: Size) -> [Spell] {
  from = @turns.get(index - 1)?.commit_count else 0
  @commits[from..@turns.get(index)?.commit_count else @commits.size]
}

pub Rehearsal is Watcher {
  fn see(edit self, event: Event) {
    @tally.count(event)
    if event is :committed(_, spell) { @commits.push(spell) }
  }
}

pub Rehearsal is Journal {
  fn note(edit self, written: Written) {
    @turns.push(Turn { written, tally: @tally, commit_count: @commits.size })
  }
}

// Fails with a BadLine if the wizard refuses an order.
pub fn of_adventure(lines: [Line], capacity: Capacity, skipped: Rule?) -> Rehearsal {
  var rehearsal = Rehearsal {}, adventure = Adventure.new(capacity, skipped)
  with Watcher, Journal = edit rehearsal {
    for Line { number, order } in lines {
      in_peace(() => adventure.obey(order)) catch refusal { fail BadLine { number, refusal } }
    }
  }

  rehearsal
}

// Plays on with the mind that a recovery gave back, and then puts storage back as it was.
pub fn of_sequel(edit storage: Storage, take mind: Mind) -> Rehearsal {
  var rehearsal = Rehearsal { is_sequel: true }, wizard = Wizard.new(mind)
  recovered = storage.mark()
  with Watcher, Journal = edit rehearsal {
    for line in script.sequel {
      in_peace(() => orders.obey(edit wizard, edit storage, line.order)) catch Refusal(_) {}
    }
  }

  storage.rewind(recovered)
  rehearsal
}

pub fn recover(edit storage: Storage, capacity: Capacity, edit rehearsal: Rehearsal) -> Mind {
  with Watcher, Journal = edit rehearsal { recovery.recover(edit storage, capacity) }
}
