import ./checker { Strike }
import ./dungeon { Cell }
import ./storage { Blackout, Fuse }

test "a failed trial is reported with each of its blackouts" {
  torn = Blackout { write: :record(9), tear: :cut(16) }
  flaw = Flaw {
    strikes: [
      Strike { fuse: Fuse { writes_left: 11, tear: torn.tear }, blackout: torn },
      Strike { fuse: Fuse { writes_left: 4 }, blackout: none },
      Strike { fuse: Fuse { writes_left: 6 }, blackout: none, is_in_sequel: true },
    ],
    problem: :wrong_cell(Cell { place: :vault, slot: :gold }, 49, 50),
  }

  expect failed(flaw) == [
    "A trial FAILED. The wizard blacked out",
    "  at write 12 of the adventure, while writing record #9, after 16 of its 32 bytes",
    "  at the end of recovery 1",
    "  at the end of the sequel to recovery 2",
    "and after the next recovery, vault.gold was 49 and not 50.",
  ]
}

test "a report gives its total exactly, even past 2^64" {
  most = Int.max_value()
  lines = passed(1, Report { trial_counts: [most, most, most] })
  expect lines.any(line => line.starts_with("All 27,670,116,110,564,327,421 trials kept"))
}
