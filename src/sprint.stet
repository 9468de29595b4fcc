// Carries out the marathon's orders as the wizard would, for a memory that holds every page.
//
// No page is then ever written, so all that matters is which records he makes. marathon.tests
// checks that they're the very same as the wizard's own.
//
// What happens next is random, so a branch on it would often be mispredicted. Instead, a record is
// jotted whether or not it's wanted, and the count then moves past it or doesn't.
import ./dice { Roll, most_under_way }
import ./dungeon { Cell, Place, cell_count, cell_index }
import ./playbook {
  Effect, Locks, Room, aims, effects, ends_spell, move_bits, moves, to_place, to_room,
}
import ./volume { Cells, Jotting, by_rank, to_value }

// A point at which no spell is under way, and how far it is from the sprint's start.
pub data Rest { cells: Cells, roll_count: Int = 0, record_count: Int = 0 }

// No order makes more records than this, since a spell has up to four changes to undo.
pub const most_records_in_order = 5 * most_under_way

// The next move of each spell that's under way, from the newest up. They're 16 bits apart.
type Castings = u64

fn move_at(castings: Castings, rank: Int) -> Int {
  Int((castings >> (16 * rank)) % (1 << move_bits))
}

// This has room for any byte as an index. Its `wizard` slots aren't kept up, as `room` says that.
type Board = [Effect; 256]

type Sprint {
  room: Room,
  open: Locks,        // The doors that committed spells have left open.
  unexplored: Locks,  // The doors to rooms that he hasn't seen.
  castings: Castings = 0,
  locked: Locks = 0,
  wanted: Locks = 0,  // What each spell that was stepped in the latest round needs next.
  roll_count: Int = 0,
  record_count: Int = 0,
}

// Runs until it's out of rolls or has made more than `max_records`. Returns the last rest before
// that, and how many records it made in all.
pub fn run(start: Cells, rolls: [Roll], max_records: Int, edit jottings: [Jotting]) -> (Rest, Int) {
  require jottings.size >= max_records + most_records_in_order

  var rest = Rest { cells: start }, sprint = Sprint.new(start), board: Board = [0; 256]
  for index, value in start { board[index] = value }

  loop {
    var room_left = u8(Int(sprint.castings.leading_zeros()) / 16)
    loop {
      if sprint.roll_count >= rolls.size or sprint.record_count > max_records {
        return (rest, sprint.record_count)
      }

      roll = rolls[sprint.roll_count]
      if dice.is_step(roll, room_left) { break }
      room_left -= sprint.walk_or_begin(roll, edit board, edit jottings)
    }

    sprint.step_all(edit board, edit jottings)
    if sprint.castings == 0
        and sprint.record_count <= max_records
        and sprint.roll_count <= rolls.size {
      cells = to_cells(board, to_place(sprint.room))
      rest = Rest { cells, roll_count: sprint.roll_count, record_count: sprint.record_count }
    }
  }
}

inline fn Sprint.new(cells: Cells) -> Sprint {
  var open: Locks = 0, unexplored: Locks = 0
  for bit, cell in playbook.lockable {
    if cell.slot is not :gold | :goblins and cells[cell_index(cell)] == 1 { open |= u64(1) << bit }
  }

  for place in Place.all {
    if cells[cell_index(Cell { place, slot: :seen })] == 0 { unexplored |= doors_to(place) }
  }

  here = Place.all.first_where(place => cells[cell_index(Cell { place, slot: :wizard })] == 1)
    else panic("between orders, the wizard is in a room")
  Sprint { room: to_room(here), open, unexplored }
}

fn doors_to(place: Place) -> Locks {
  var doors: Locks = 0
  for aim in aims {
    if aim.to == to_room(place) { doors |= aim.door }
  }

  doors
}

fn to_cells(board: Board, here: Place) -> Cells {
  var cells: Cells = [0; cell_count]
  for index in 0..cell_count { cells[index] = playbook.value(board[index]) }
  for place in Place.all { cells[cell_index(Cell { place, slot: :wizard })] = 0 }
  cells[cell_index(Cell { place: here, slot: :wizard })] = 1
  cells
}

// Returns how many spells that left under way.
inline fn Sprint.walk_or_begin(
  edit self,
  roll: Roll,
  edit board: Board,
  edit jottings: [Jotting],
) -> u8 {
  aim = aims[@room + dice.choice(roll)]
  through = aim.door & (@open & ~@locked)
  edit slots = jottings[@record_count..@record_count + 4]
  slots.copy_from(aim.jottings)
  slots[1] = if through != 0 { aim.jottings[1] } else { volume.ends }
  @record_count += if through != 0 { 4 } else { aim.record_count }
  @roll_count += dice.draw_count(roll)
  @room = if through != 0 { aim.to } else { @room }

  // The product moves them all up a rank if a spell begins, with no branch.
  @castings = (@castings * (1 + 0xffff * u64(aim.spell_count))) | aim.first_move

  // His first walk into a room has one more change before its commit.
  if (through & @unexplored) != 0 {
    seen = Cell { place: to_place(@room), slot: :seen }
    board[cell_index(seen)] = 1
    @unexplored &= ~doors_to(seen.place)
    jottings[@record_count] = jottings[@record_count - 1]
    jottings[@record_count - 1] = volume.changes(seen) | to_value(1)
    @record_count += 1
  }

  aim.spell_count
}

// Steps all four spells, oldest first. As a loop, this would be slower.
inline fn Sprint.step_all(edit self, edit board: Board, edit jottings: [Jotting]) {
  @roll_count += dice.fewest_draws
  due = replace(edit @castings, 0)
  wanted = replace(edit @wanted, 0)
  @step(due, 3, wanted, edit board, edit jottings)
  @step(due, 2, wanted, edit board, edit jottings)
  @step(due, 1, wanted, edit board, edit jottings)
  @step(due, 0, wanted, edit board, edit jottings)
}

// Steps one of the spells that are due, and puts it back in `castings` unless it's over. `wanted`
// is from the round before.
inline fn Sprint.step(
  edit self,
  due: Castings,
  rank: Int,
  wanted: Locks,
  edit board: Board,
  edit jottings: [Jotting],
) {
  index = move_at(due, rank)
  move = moves[index]
  if (@locked & move.needs) != 0 {
    // A deadlock takes a spell that holds what another wants, which is quick to rule out.
    others = (@castings << (16 * rank)) | (due & ((u64(1) << (16 * rank)) - 1))
    if (move.holds & (wanted | @wanted)) != 0 and is_deadlocked(index, others) {
      @record_count += roll_back(index, rank, edit board, edit jottings[@record_count..])
      @locked &= ~move.holds
    } else {
      @castings = (@castings << 16) | u64(index)
      @wanted |= move.needs
    }

    return
  }

  before = playbook.value(board[move.cell])
  after = effects[Int(move.row) + before] + playbook.lifted(board[move.source])
  board[move.cell] = after
  jottings[@record_count] = move.jotting | by_rank(rank) | to_value(playbook.value(after))
  @record_count += Int(u16.wrap(after) != before)  // It changed, or the spell is over.

  is_over = (after & ends_spell) != 0
  @locked ^= if is_over { move.holds } else { move.needs }
  @open ^= move.swings
  @castings = if is_over { @castings } else { (@castings << 16) | u64(index + 1) }
  @wanted |= moves[index + 1].needs
}

// Whether following who waits for whom leads back to the spell that's due to make this move.
fn is_deadlocked(index: Int, others: Castings) -> Bool {
  var awaited = moves[index].needs
  for _ in 1..most_under_way {
    for rank in 0..most_under_way - 1 {
      other = moves[move_at(others, rank)]
      awaited |= if (other.holds & awaited) != 0 { other.needs } else { 0 }
    }
  }

  (awaited & moves[index].holds) != 0
}

// Undoes the moves before `next`, ends the spell, and returns how many records that made.
fn roll_back(next: Int, rank: Int, edit board: Board, edit jottings: [Jotting]) -> Int {
  var count = 0, index = next
  while moves[index].holds != 0 {
    index -= 1
    move = moves[index]
    restored = playbook.value_before(board[move.cell])
    if move.jotting != volume.ends and playbook.value(board[move.cell]) != restored {
      board[move.cell] = restored
      jottings[count] = move.jotting | by_rank(rank) | volume.undoes | to_value(restored)
      count += 1
    }
  }

  jottings[count] = volume.ends | by_rank(rank)
  count + 1
}
