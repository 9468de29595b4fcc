// The dungeon's layout, and what's in it at the start.
//
// Each place is one page of the database, and each page is a row of numbered slots. A door is kept
// in the rooms on both of its sides, so even opening one takes two changes on two pages.

// The rooms come first, row by row. The wizard's purse is a page too, but isn't on the map.
pub table Place | gold: u32 | goblins: u32 | sight: Str {
  gate          | 5         | 0            | "Daylight falls through a rusted portcullis."
  hall          | 10        | 0            | "A long table is laid for a feast that everyone forgot."
  library       | 5         | 0            | "Every book here has only ever been added to."
  tower         | 15        | 0            | "The stairs have 99 steps. You count them twice, to be sure."
  cellar        | 10        | 0            | "The barrels are labelled in your own hand. You don't recall it."
  well          | 8         | 1            | "Whatever you shout down it comes back in the same order."
  crypt         | 16        | 2            | "Here lie the wizards who kept it all in their heads."
  armory        | 12        | 1            | "Rows of helmets, each with the same dent."
  kennel        | 4         | 2            | "Something has chewed the corner off a page."
  forge         | 10        | 0            | "A sword lies on the anvil, neither finished nor undone."
  grotto        | 5         | 0            | "Water drips, one drop after another, never two at once."
  vault         | 50        | 3            | "The ledger on the wall has never been out by a coin."
  purse         | 0         | 0            | "It's dark, and smells of lint."
}

pub const columns = 4
pub const rows = 3
pub const place_count = columns * rows + 1

// A door's slot is 1 if it's open. `wizard` is 1 where he stands, and `seen` where he has been.
pub type Slot = gold | goblins | north | east | south | west | wizard | seen

pub const slot_count = 8

pub type Slots = [u32; slot_count]

// One number in the dungeon. It's what a record changes, and what a spell locks.
pub data Cell { place: Place, slot: Slot }

// The cells are numbered from 0, page by page.
pub const cell_count = place_count * slot_count

pub fn cell_index(cell: Cell) -> Int { Int(cell.place) * slot_count + Int(cell.slot) }

pub fn cell_at(index: Int) -> Cell {
  require 0 <= index < cell_count

  Cell { place: Place.all[index / slot_count], slot: Slot.all[index % slot_count] }
}

pub table Direction | door: Slot {
  north             | :north
  east              | :east
  south             | :south
  west              | :west
}

pub table opposite(direction: Direction) -> Direction {
  :north => :south
  :east  => :west
  :south => :north
  :west  => :east
}

// A door, as seen from one of its sides.
pub data Doorway { from: Place, direction: Direction, to: Place }

pub fn Doorway.near_side(self) -> Cell { Cell { place: @from, slot: @direction.door } }
pub fn Doorway.far_side(self) -> Cell { Cell { place: @to, slot: opposite(@direction).door } }

// It joins two places that are side by side on the map.
pub spec fn Doorway.is_on_map(self) -> Bool {
  Int(@to) - Int(@from) == match @direction {
    :north => -columns
    :east => 1
    :south => columns
    :west => -1
  }
}

const doors: List<Doorway> = [
  Doorway { from: :gate, direction: :east, to: :hall },
  Doorway { from: :hall, direction: :south, to: :well },
  Doorway { from: :cellar, direction: :south, to: :kennel },
  Doorway { from: :gate, direction: :south, to: :cellar },
  Doorway { from: :hall, direction: :east, to: :library },
  Doorway { from: :library, direction: :east, to: :tower },
  Doorway { from: :tower, direction: :south, to: :armory },
  Doorway { from: :well, direction: :east, to: :crypt },
  Doorway { from: :well, direction: :south, to: :forge },
  Doorway { from: :crypt, direction: :south, to: :grotto },
  Doorway { from: :armory, direction: :south, to: :vault },
  Doorway { from: :kennel, direction: :east, to: :forge },
  Doorway { from: :grotto, direction: :east, to: :vault },
]

// The first doors in that list are open at the start.
const open_door_count = 3

// Returns none if there's a wall that way.
pub fn doorway(from: Place, direction: Direction) -> Doorway? {
  claim if result is some(door) { door.is_on_map() }

  for door in doors {
    if door.from == from and door.direction == direction { return door }
    if door.to == from and door.direction == opposite(direction) {
      return Doorway { from, direction, to: door.from }
    }
  }

  none
}

// The contents of every page at one moment.
pub data Dungeon { pages: [Slots; place_count] }

pub fn Dungeon.at(self, place: Place, slot: Slot) -> edit u32 { @pages[Int(place)][Int(slot)] }
pub fn Dungeon.cell(self, cell: Cell) -> edit u32 { @at(cell.place, cell.slot) }

pub fn Dungeon.at_start() -> Dungeon {
  claim result.is_intact()

  start
}

const start = lay_out()

fn lay_out() -> Dungeon {
  var dungeon = Dungeon { pages: [[u32(0); slot_count]; place_count] }
  for place in Place.all {
    dungeon.at(place, :gold) = place.gold
    dungeon.at(place, :goblins) = place.goblins
  }

  for door in doors[..open_door_count] {
    dungeon.cell(door.near_side()) = 1
    dungeon.cell(door.far_side()) = 1
  }

  dungeon.at(:gate, :wizard) = 1
  dungeon.at(:gate, :seen) = 1
  dungeon
}

pub fn Dungeon.total(self, slot: Slot) -> Int { @pages.sum(slots => Int(slots[Int(slot)])) }

// No gold, goblin or wizard has been made or lost, and no door is open from one side only.
pub spec fn Dungeon.is_intact(self) -> Bool {
  @sum_of(:gold) == 150 and @sum_of(:goblins) == 9 and @sum_of(:wizard) == 1 and @has_whole_doors()
}

pub spec fn Dungeon.sum_of(self, slot: Slot) -> Int {
  opaque

  @pages.sum(slots => Int(slots[Int(slot)]))
}

pub spec fn Dungeon.has_whole_doors(self) -> Bool {
  every door: Doorway {
    if door.is_on_map() { @cell(door.near_side()) == @cell(door.far_side()) }
  }
}

pub spec fn Dungeon.with_cell(self, cell: Cell, value: u32) -> Dungeon {
  opaque

  claim every other: Cell {
    result.cell(other) == if other == cell { value } else { @cell(other) }
  }

  claim every slot: Slot {
    result.sum_of(slot)
      == @sum_of(slot) + if slot == cell.slot { Int(value) - @cell(cell) } else { 0 }
  }

  slots = @pages[Int(cell.place)].with_item_at(Int(cell.slot), value)
  Dungeon { pages: @pages.with_item_at(Int(cell.place), slots) }
}

pub proof fn same_cells(a: Dungeon, b: Dungeon) {
  require every cell: Cell { a.cell(cell) == b.cell(cell) }
  claim a == b

  prove every place in 0..place_count { a.pages[place] == b.pages[place] } by {
    prove every slot in 0..slot_count { a.pages[place][slot] == b.pages[place][slot] } by {
      cell = Cell { place: Place.all[place], slot: Slot.all[slot] }
      prove a.cell(cell) == b.cell(cell)
    }
  }
}

pub proof fn two_places_fit(dungeon: Dungeon, a: Place, b: Place, slot: Slot) {
  require a != b
  claim Int(dungeon.at(a, slot)) + dungeon.at(b, slot) <= dungeon.sum_of(slot)
}

// Returns none if he's halfway through a door.
pub fn Dungeon.wizards_room(self) -> Place? {
  for place in Place.all {
    if @at(place, :wizard) == 1 { return place }
  }

  none
}
