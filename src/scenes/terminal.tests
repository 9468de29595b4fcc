// The game on a terminal: its prompt, the pauses in a wake, and its styles.
import sim
import tasks
import server/scenarios { becomes_true, run_command, start_command, wait }
import ../main { answers, with_files }
import ../transcript { is_order, pick_commands, reads_as_machinery }

with scenarios

test "on a terminal it prompts, and recovery takes its time" {
  with_files(() => {
    game = start_command("play --calm", has_terminal: true)
    game.type_text("loot; blackout; wake\n")
    expect becomes_true(1s, () => game.terminal_output().contains("You wake"))
    expect not game.terminal_output().contains("It all comes back")
    expect becomes_true(5s, () => game.terminal_output().ends_with("> "))
    game.type_text("quit\n")
    expect game.wait_for_exit(1s) == 0
  })
}

// Runs a scene in which nothing takes any time but the game's own pauses.
fn with_exact_times(scene: fn()) {
  sim.set_max_delay(0ms)
  with_files(scene)
}

// Waits, and then lets the game do whatever is due at that very moment.
fn wait_through(time: Duration) {
  wait(time)
  _ = tasks.sleep(0s)
}

const long_unsaved: [u8] = embed "../../adventures/long_unsaved.txt"

test "waking from 400 unsaved orders is over in 3 seconds on a terminal" {
  with_exact_times(() => {
    game = start_command("play --calm", has_terminal: true)
    game.type_bytes(long_unsaved)
    wait(1s)
    game.type_text("blackout; wake\n")
    wait_through(3s)
    expect game.terminal_output().contains("It all comes back")
    expect game.terminal_output().ends_with("> ")
  })
}

fn unstyled(shown: Str) -> Text {
  shown.replace("\u{1b}[2m", "").replace("\u{1b}[1m", "").replace("\u{1b}[0m", "").replace("\r", "")
}

// Watches a wake on a terminal after these commands, and returns how many lines it has.
fn expect_paced_wake(commands: Str) -> Size {
  expected = copy answers("{commands}\nwake")[answers(commands).size + "\n> wake\n".size..]
  line_count = expected.count("\n")
  total = if line_count <= 50 { line_count * 60ms } else { 3s }

  game = start_command("play --calm", has_terminal: true)
  game.type_text("{commands}\n")
  wait(1s + 3s * commands.count("wake"))
  start = game.terminal_output().size
  game.type_text("wake\n")

  // The simulator takes a millisecond over a very large recovery, before its first line.
  wait_through(0s)
  if game.terminal_output().size == start { wait_through(1ms) }

  wait_through(total / 2)
  expect game.terminal_output()[start..].count("\n") == line_count / 2 + 1
  wait_through(total / 2 - 1ms)
  expect not game.terminal_output().ends_with("> ")
  wait_through(1ms)
  expect unstyled(game.terminal_output()[start..]) == "{expected}\n> "
  line_count
}

type SpellCount = Int where 0 <= it <= 200

test "any wake shows every line in order, at 60 ms each or sharing 3 seconds" (
  picks: List<u8>,
  unfinished: SpellCount,
) {
  set_time_limit(120s)
  commands = pick_commands(picks).join(";") + ";begin loot".repeat(unfinished)
  with_exact_times(() => { _ = expect_paced_wake("{commands}; drop 0; blackout") })
}

test "the pauses are right on both sides of 50 lines, and with more lines than milliseconds" {
  set_time_limit(120s)
  with_exact_times(() => {
    expect expect_paced_wake("begin loot;".repeat(11) + "loot; blackout") == 49
    expect expect_paced_wake("begin loot;".repeat(11) + "east; blackout") == 50
    expect expect_paced_wake("begin loot;".repeat(12) + "loot; blackout") == 51
    expect expect_paced_wake("begin loot;".repeat(2000) + "drop 0; blackout") > 4000
  })
}

test "only a wake pauses, however it's typed, and even if he's awake already" {
  (typed, pause) =
    each(("wake", 60ms), ("\t WAKE\u{c} # now", 60ms), ("wake up", 0ms), ("loot", 0ms))
  with_exact_times(() => {
    game = start_command("play --calm", has_terminal: true)
    wait(1s)
    start = game.terminal_output().size
    game.type_text("{typed}\n")
    wait_through(0s)
    expect game.terminal_output()[start..].ends_with("> ") == (pause == 0ms)
    wait_through(pause)
    expect game.terminal_output()[start..].ends_with("> ")
  })
}

test "a wake has no pauses if its output is piped" {
  with_exact_times(() => {
    game = start_command("play --calm", has_piped_output: true, has_terminal: true)
    wait(1s)
    game.type_text("loot; blackout; wake\n")
    wait(1ms)
    expect game.stdout().ends_with("Your purse holds 5 gold.\n\n> ")
  })
}

// Returns the lines that a calm game shows on a terminal, with their styles.
fn watch(commands: Str) -> List<Text> {
  game = start_command("play --calm", piped_input: commands.bytes, has_terminal: true)
  expect game.wait_for_exit(1h) == 0
  game.terminal_output().lines().map(line => "{line}")
}

test "a terminal dims a spell's records, but no part of the map or the help" {
  with_files(() => {
    shown = watch("e; s; help")
    expect shown.has("\u{1b}[2m    #1  spell 1 begins: walk, from the gate\u{1b}[0m")
    expect shown.has("              | well        |")
    expect shown.has("           drop N           leave N gold here")
  })
}

test "a terminal dims just the machinery of orders and recoveries, and makes blackouts bold" (
  picks: List<u8>,
) {
  set_time_limit(120s)
  commands = pick_commands(picks).join(";")
  with_files(() => {
    var styled = List<Text>(), is_narrated = false
    for line in run_command("play --calm", input: commands).stdout.lines() {
      if line.strip_prefix("> ") is some(typed) { is_narrated = typed == "wake" or is_order(typed) }
      styled.push(
        if is_narrated and reads_as_machinery(line) {
          "\u{1b}[2m{line}\u{1b}[0m"
        } else if line.contains("BLACK OUT") {
          "\u{1b}[1m{line}\u{1b}[0m"
        } else {
          "{line}"
        }
      )
    }

    expect watch(commands) == styled
  })
}
