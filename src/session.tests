import sim
import system { FakeEnv }
import tasks
import unix { FakeTerminal }
import ./passage { story }

data LateTimer { lateness: Duration }

LateTimer is Timer {
  fn sleep(self, time: Duration) -> Timer.sleep {
    _ = tasks.sleep(time + @lateness)
    :woke
  }

  forward block_core
}

test "sleeps that run late don't add up" with Terminal = FakeTerminal.new(), Env = FakeEnv.new() {
  sim.set_max_delay(0ms)
  lines = story(List.filled_by(each(50, 300, 20_000), index => "line {index}"))
  lateness = 7ms
  start = Clock.monotonic()
  with Timer = LateTimer { lateness } { show(lines, is_paced: true) }
  expect 3s <= Clock.monotonic() - start <= 3s + lateness
}
