// Chooses when the wizard blacks out, if the player hasn't.
import random
import ./record { record_size }
import ./storage { Fuse, Tear }

pub type Fate { rng: random.Rng }

pub fn Fate.new(seed: Int) -> Fate { Fate { rng: random.new(seed) } }

// A spell takes about six writes, so this allows from five to a dozen of them.
pub fn Fate.fuse_for_spells(edit self) -> Fuse { @fuse(30, 75) }

// One recovery in four is interrupted. Every recovery makes at least three writes.
pub fn Fate.fuse_for_recovery(edit self) -> Fuse? {
  if @rng.chance(0.25) { @fuse(0, 2) } else { none }
}

fn Fate.fuse(edit self, fewest_writes: Size, most_writes: Size) -> Fuse {
  kept = @rng.between(1, record_size - 1)
  tears = [Tear.nothing, :cut(kept), :smudged(kept)]
  Fuse { writes_left: @rng.between(fewest_writes, most_writes), tear: tears[@rng.below(3)] }
}
