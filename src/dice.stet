// Works out the marathon's random orders ahead of time, so that another core can do it.
//
// How many numbers an order draws depends on the spells under way, which aren't known yet. So for
// every number in the stream, this finds the order that would begin there.
import random
import ./dungeon { Direction }
import ./orders { Order, Wish }

pub const most_under_way = 4

const walk_chance = 0.3
const most_dropped = 9

// This is the rule, and the rest of the module has to agree with it.
pub fn random_order(edit rng: random.Rng, under_way: Size) -> Order {
  direction = Direction.all[rng.below(4)]
  if rng.chance(walk_chance) { return :go(direction) }
  if under_way == most_under_way { return :step(:all) }

  :begin(match rng.below(8) {
    0..=1 => Wish.loot
    2..=3 => :drop(u32(rng.between(1, most_dropped)))
    4..=5 => :open(direction)
    6 => :shut(direction)
    else => :shoo(direction)
  })
}

// The order that's drawn if there's room for another spell: its place in `choices`, and above that
// how many numbers it draws.
pub type Roll = u8

pub const choice_limit = 32

// A walk or a step draws this many.
pub const fewest_draws = 2

pub const choices: List<Order> = Direction.all.map(direction => Order.go(direction))
  + Direction.all.map(direction => Order.begin(:open(direction)))
  + Direction.all.map(direction => Order.begin(:shut(direction)))
  + Direction.all.map(direction => Order.begin(:shoo(direction)))
  + [Order.begin(:loot)]
  + List.filled_by(most_dropped, index => Order.begin(:drop(u32(index + 1))))

fn choice_of(order: Order) -> u8 {
  u8(choices.find(order) else panic("only a step is no choice"))
}

// Each of these is followed by the other directions, or the larger amounts.
const first_open = choice_of(:begin(:open(Direction.all[0])))
const first_shut = choice_of(:begin(:shut(Direction.all[0])))
const first_shoo = choice_of(:begin(:shoo(Direction.all[0])))
const first_drop = choice_of(:begin(:drop(1)))

const loot = choice_of(:begin(:loot))

pub fn choice(roll: Roll) -> Int { roll % choice_limit }
pub fn draw_count(roll: Roll) -> Int { roll / choice_limit }

// Whether the order is a step instead, as it's no walk and there's no room for another spell. One
// comparison tests both, since walks have the lowest rolls.
pub fn is_step(roll: Roll, room_left: u8) -> Bool {
  Int(roll) >= (fewest_draws + 1) * choice_limit + 256 * Int(room_left)
}

// Fills `rolls` for the next numbers.
pub fn roll_ahead(edit rng: random.Rng, edit rolls: [Roll]) {
  var faces: Faces = [0; block_size + most_ahead]
  for at in 0..rolls.size by block_size {
    edit block = rolls[at..min(at + block_size, rolls.size)]
    if draw_faces(rng, block.size, edit faces) is some(after) {
      combine(faces, edit block)
      rng = after
    } else {
      roll_slowly(edit rng, edit block)
    }
  }
}

// Finds the faces that `count` rolls need, and returns the generator as it is after those rolls.
// Returns none if one of the numbers has no face.
inline fn draw_faces(start: random.Rng, count: Size, edit faces: Faces) -> random.Rng? {
  var rng = copy start
  for index in 0..count { faces[index] = try draw_face(edit rng) }
  var ahead = copy rng
  for index in count..count + most_ahead { faces[index] = try draw_face(edit ahead) }
  rng
}

// For a block with one of the 7 numbers in 2^64 that would be drawn again as an amount, and so have
// no face. A roll has room for three of those in a row.
fn roll_slowly(edit rng: random.Rng, edit rolls: [Roll]) {
  for edit roll in rolls {
    var drawn = copy rng, counted = copy rng
    roll = choice_of(random_order(edit drawn, 0))
    while counted.stand_in() != drawn.stand_in() {
      _ = counted.next()
      roll += choice_limit
    }

    _ = rng.next()
  }
}

const block_size = 1024

// An order draws up to this many numbers after its first, unless one is drawn again.
const most_ahead = 3

type Faces = [u8; block_size + most_ahead]

// The numbers below this make `chance(walk_chance)` true. It compares their top 53 bits.
const walk_limit = u64((walk_chance * F64(1 << 53)).ceil().to_int() else 0) << 11

// An amount is the high half of a number times `most_dropped`. The 2^64 numbers don't divide evenly
// among the amounts, so to be fair, `below` draws again if the low half is under this remainder.
const uneven_count = u64((i128(1) << 64) % most_dropped)

// A number's face is all that an order could ask of it: `below(8)` in the top 3 bits, whether it
// means a walk in the next, and `below(most_dropped)` in the low 4.
fn face_of(draw: u64) -> u8? {
  if draw *% most_dropped < uneven_count { return none }
  u8(32 * Int(draw >> 61) + 16 * Int(draw < walk_limit) + Int(draw.mul_high(most_dropped)))
}

// The top 12 bits nearly always settle a number's face.
const unsettled = 255

const faces_by_top = List.filled_by(1 << 12, top => {
  (lowest, highest) = (u64(top) << 52, (u64(top) << 52) + ((1 << 52) - 1))
  if face_of(lowest) is some(face) and face_of(highest) == face { face } else { u8(unsettled) }
})

inline fn draw_face(edit rng: random.Rng) -> u8? {
  draw = rng.next()
  usual = faces_by_top[Int(draw >> 52)]
  if usual != unsettled { usual } else { face_of(draw) }
}

simd fn combine(faces: Faces, edit rolls: [Roll]) {
  require rolls.size <= block_size

  for index in 0..rolls.size {
    (direction, wish) = (faces[index] >> 6, faces[index + 2] >> 5)
    door_spell: u8 = if wish < 6 { first_open } else if wish == 6 { first_shut } else { first_shoo }
    rolls[index] = if (faces[index + 1] & 16) != 0 {
      2 * choice_limit + direction
    } else if wish < 2 {
      3 * choice_limit + loot
    } else if wish < 4 {
      4 * choice_limit + first_drop + (faces[index + 3] & 15)
    } else {
      3 * choice_limit + door_spell + direction
    }
  }
}
