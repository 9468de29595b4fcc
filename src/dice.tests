fn expect_true_rolls(start: random.Rng) -> List<Roll> {
  var rng = copy start, rolls = List.filled(block_size + 9, u8(0))
  var ahead = copy rng
  roll_ahead(edit ahead, edit rolls)
  for roll in rolls {
    var drawn = copy rng, skipped = copy rng
    order = random_order(edit drawn, 0)
    for _ in 0..draw_count(roll) { _ = skipped.next() }
    expect choices[choice(roll)] == order
    expect is_step(roll, 0) == (order is not :go(_)) and not is_step(roll, 1)
    expect skipped.stand_in() == drawn.stand_in()
    _ = rng.next()
  }

  expect ahead.stand_in() == rng.stand_in()
  rolls
}

test "each roll is the order that would be drawn from there" (seed: Int) {
  _ = expect_true_rolls(random.new(seed))
}

// Multiplying by these undoes multiplying by 5 and by 9.
const fifth: u64 = 0xcccc_cccc_cccc_cccd
const ninth_part: u64 = 0x8e38_e38e_38e3_8e39

// Undoes the scrambling of xoshiro256**.
fn about_to_draw(draw: u64, earlier_draws: Size = 0, salt: u64 = 3) -> random.Rng {
  var state = (u64(1), (draw *% ninth_part).rotate_right(7) *% fifth, salt *% fifth, salt)
  for _ in 0..earlier_draws { state = state_before(state) }
  random.Rng.from_stand_in(state) else panic("only a state of zeros is refused")
}

fn state_before(state: (u64, u64, u64, u64)) -> (u64, u64, u64, u64) {
  (mixed, shifted) = (state.3.rotate_right(45), state.1 ^ state.2)
  first = state.0 ^ mixed
  second = shifted ^ (shifted <<% 17) ^ (shifted <<% 34) ^ (shifted <<% 51)
  (first, second, state.1 ^ second ^ first, mixed ^ second)
}

test "the rolls are true around any number that would be drawn again as an amount" {
  set_time_limit(120s)
  earlier_draws = each(0, 3, 500, block_size - 1, block_size, block_size + 2, block_size + 11)
  var longer_count = 0
  for salt in 0..28 {
    rng = about_to_draw(u64(salt % 7) *% ninth_part, earlier_draws, u64(salt))
    longer_count += expect_true_rolls(rng).count(roll => draw_count(roll) == 5)
  }

  expect longer_count > 0 or earlier_draws < 3
}

test "a number at the edge of a choice has the right face, or is refused" {
  edges = List.filled_by(9, index => u64((i128(index) << 64) / 9))
    + List.filled_by(8, index => u64(index) << 61)
    + [walk_limit]
  draw = edges[each(0..edges.size)] +% u64.wrap(each(-1..=2))
  var rng = about_to_draw(draw)
  found = draw_face(edit rng)

  var (plain, eighth, walks, ninth) =
    (about_to_draw(draw), about_to_draw(draw), about_to_draw(draw), about_to_draw(draw))
  expect plain.next() == draw
  face = eighth.below(8) * 32 + Int(walks.chance(walk_chance)) * 16 + ninth.between(1, 9) - 1
  is_drawn_again = ninth.stand_in() != plain.stand_in()
  expect found == if is_drawn_again { none } else { u8(face) }
}
