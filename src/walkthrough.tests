import ./storage { Blackout, Fuse }

test "a recovery that's struck follows its doom, and one that's stopped at its end has a blackout" {
  at_end = Strike { fuse: Fuse { writes_left: 3 }, blackout: none }
  struck = Strike {
    fuse: Fuse { writes_left: 1 },
    blackout: Blackout { write: :record(4), tear: :nothing },
  }

  expect commands("checkpoint", [at_end, struck, at_end], 4, :redo)
    == ["checkpoint", "blackout", "doom 2 lost", "wake", "wake", "blackout", "wake"]
}
