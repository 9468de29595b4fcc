// The marathon's spells as tables, which are made from their steps when the program is built.
import ./dice { choice_limit, choices }
import ./dungeon { Cell, Doorway, Dungeon, Place, cell_count, cell_index, doorway, place_count }
import ./spells { Action, Hold, Spell, Step }
import ./volume { Jotting }

// A set of the cells that a spell can be kept waiting for. Bit n stands for `lockable[n]`.
pub type Locks = u64

// One step of one spell, or its commit. Each spell's moves are in a row, and move 0 is nobody's.
pub data Move {
  needs: Locks = 0,      // Its cell, unless the spell has locked that already.
  holds: Locks = 0,      // What the spell's earlier moves have locked.
  swings: Locks = 0,     // For a commit, the doors that the spell opened or shut.
  jotting: Jotting = 0,  // Its record, if it changes the cell or ends the spell.
  cell: u8 = spare_cell,
  source: u8 = spare_cell,  // For a `put`, the cell that the move before it lifted from.
  row: Row = 0,             // Where its action begins in `effects`.
}

// This isn't in the dungeon, so it's always zero.
const spare_cell = cell_count

// A move's number fits in this many bits, and the table has a spare after the last.
pub const move_bits = 10
const max_moves = (1 << move_bits) + 1
const max_actions = 32

pub type Row = u16 where it <= (max_actions - 1) * 256

// A cell, and what the last move did to it. From the low byte up: its value, whether that move
// ended the spell, its value before, and how much was lifted.
pub type Effect = u32

pub const ends_spell: Effect = 1 << 8

pub fn value(effect: Effect) -> u8 { u8.wrap(effect) }
pub fn value_before(effect: Effect) -> u8 { u8.wrap(effect >> 16) }
pub fn lifted(effect: Effect) -> u32 { effect >> 24 }

// Where a room's choices begin in `aims`.
pub type Room = u32 where it <= (place_count - 1) * choice_limit

pub fn to_room(place: Place) -> Room { u32(Int(place) * choice_limit) }
pub fn to_place(room: Room) -> Place { Place.all[room / choice_limit] }

// What an order means in one room. The default does nothing, as for an order that meets a wall.
pub data Aim {
  door: Locks = 0,                  // For a walk.
  jottings: [Jotting; 4] = [0; 4],  // Its records, if he gets through the door.
  to: Room = 0,
  record_count: u8 where it <= 2 = 0,  // How many it makes at once, if he doesn't.
  spell_count: u8 where it <= 1 = 0,   // How many it leaves under way.
  first_move: u16 = 0,
}

type Playbook {
  spells: List<Spell> = [],
  aims: [Aim; place_count * choice_limit] = [Aim {}; place_count * choice_limit],
  moves: [Move; max_moves] = [Move {}; max_moves],
  move_count: Int = 1,
  effects: [Effect; max_actions * 256] = [ends_spell; max_actions * 256],
  actions: List<Action?> = [none],  // The first row is the commit's.
  lockable: List<Cell> = [],
}

const playbook = compile()

pub const aims = playbook.aims
pub const moves = playbook.moves
pub const lockable = playbook.lockable

// Each action has a row, with its effect on every value if the spell carries nothing.
pub const effects = playbook.effects

const all_spells = playbook.spells

// A commit's jotting has its spell's number in place of a value.
pub fn committed_spell(jotting: Jotting) -> Spell { all_spells[volume.value(jotting)] }

fn compile() -> Playbook {
  if Dungeon.at_start().total(:gold) > 255 { panic("a sprint keeps each cell's value in a byte") }

  var book = Playbook {}
  for place in Place.all {
    if place is :purse { continue }
    for choice, order in choices {
      aim = match order {
        :go(direction) => book.add_walk(doorway(place, direction) else continue)
        :begin(wish) => book.add_spell(wish.aim(place) catch _ { continue })
        else => panic("the dice only choose to walk or to begin a spell")
      }

      book.aims[to_room(place) + choice] = aim
    }
  }

  book
}

// A walk is never left under way, so only its door can be locked. The sprint sees to `seen`.
fn Playbook.add_walk(edit self, door: Doorway) -> Aim {
  (begins, commits) = @enlist(:walk(door))
  leaves = volume.changes(Cell { place: door.from, slot: :wizard })
  arrives = volume.changes(Cell { place: door.to, slot: :wizard }) | volume.to_value(1)
  Aim {
    door: @lock(door.near_side()),
    jottings: [begins, leaves, arrives, commits],
    record_count: 2,
    to: to_room(door.to),
  }
}

fn Playbook.add_spell(edit self, spell: Spell) -> Aim {
  (begins, commits) = @enlist(spell)
  first_move = u16(@move_count)
  var holds: Locks = 0, swings: Locks = 0, changed = List<Cell>()
  steps = spell.steps()
  for number, Step { cell, action } in steps {
    is_test = action is :need_at_least(_, _) | :need_zero(_)
    if changed.has(cell) or (is_test and not changed.is_empty()) {
      panic("a sprint assumes that a spell makes its tests first, and changes no cell twice")
    }

    lock = @lock(cell)
    row = @row_for(action)
    @add_move(Move {
      needs: lock & ~holds,
      holds,
      jotting: if is_test { volume.ends } else { volume.changes(cell) },
      cell: u8(cell_index(cell)),
      source: if action is :put { u8(cell_index(steps[number - 1].cell)) } else { spare_cell },
      row,
    })

    holds |= lock
    if action is :set(_) { swings |= lock }
    if not is_test { changed.push(cell) }
  }

  @add_move(Move { holds, swings, jotting: commits })
  Aim { first_move, jottings: [begins, 0, 0, 0], record_count: 1, spell_count: 1 }
}

// Numbers a spell, and returns its first and last jottings.
fn Playbook.enlist(edit self, spell: Spell) -> (Jotting, Jotting) {
  (name, place) = spell.label()
  @spells.push(spell)
  (volume.begins(name, place), volume.commits | volume.to_value(u8(@spells.size - 1)))
}

fn Playbook.add_move(edit self, move: Move) {
  require @move_count < 1 << move_bits

  @moves[@move_count] = move
  @move_count += 1
}

fn Playbook.lock(edit self, cell: Cell) -> Locks {
  @lockable.push_unique(cell)
  u64(1) << (@lockable.find(cell) else panic("it was just added"))
}

fn Playbook.row_for(edit self, action: Action) -> Row {
  if @actions.find(action) is some(index) { return u16(256 * index) }

  row = 256 * @actions.size
  for before in 0..256 { @effects[row + before] = effect_of(action, u32(before)) }
  @actions.push(action)
  u16(row)
}

fn effect_of(action: Action, before: u32) -> Effect {
  // This is never looked up, since a spell tests that there's enough before it lifts an amount.
  if action is :lift(:exactly(amount)) and amount > before { return 0 }

  hold = action.perform(Hold { value: before, carried: 0 }) catch _ { return ends_spell | before }
  (hold.carried << 24) | (before << 16) | hold.value
}
