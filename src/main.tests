// These tests run the real main on a simulated machine.
import server/scenarios {
  CommandResult, becomes_true, run_command, start_command, wait, write_file,
}
import sim
import tasks
import ./transcript { is_order, pick_commands, reads_as_machinery }

fn with_files(scene: fn()) {
  files = [("short", "checkpoint\n"), ("typo", "loot\nlot\n"), ("wall", "# Oops.\nnorth\n")]
  scenarios.run(main, autostart: false, files: files.map(x => (x.0, x.1.bytes)), scene)
}

test "check counts the trials of a script that it's given" with scenarios {
  with_files(() => {
    result = run_command("check short")
    expect result.exit_code == 0
    expect result.stdout.starts_with("The adventure has 1 order and makes 3 writes.\n")
    expect result.stdout.contains(" 268  trials with 2 blackouts\n")
    expect result.stdout.contains("All 284 trials kept")
    expect result.stdout.contains("So did 1,072 more, in which he played on")
  })
}

test "check reads a script that begins with a byte-order mark" with scenarios {
  with_files(() => {
    write_file("marked", "\u{feff}checkpoint\r\n")
    expect run_command("check marked") == run_command("check short")
  })
}

// An order that's never refused, and how it was typed.
data Typed { order: u8, is_shouted: Bool, is_padded: Bool, ending: Ending }

type Ending = semicolon | lf | crlf | blank_line | comment(List<u8>) | comment_with_number

fn Ending.bytes(self) -> List<u8> {
  match self {
    :semicolon => concat([";"])
    :lf => concat(["\n"])
    :crlf => concat(["\r\n"])
    :blank_line => concat(["\n\n"])
    :comment(bytes) => {
      remark = bytes.filter(byte => byte != '\n')
      concat([if remark is ['0'..='9', ..] { "# " } else { "#" }, remark, "\n"])
    }
    :comment_with_number => concat([" # see #2; cancel\n"])
  }
}

test "check and play find the same orders in a file, however it was typed and saved" (
  typed: List<Typed>,
  is_marked: Bool,
  last_is_ended: Bool,
) with scenarios {
  set_time_limit(120s)
  var plain = "", saved = concat([if is_marked { "\u{feff}" } else { "" }])
  for index, Typed { order, is_shouted, is_padded, ending } in typed {
    words = ["loot", "drop 1", "begin loot", "flush"][order % 4]
    plain.add("{words}\n")
    padding = if is_padded { " \t" } else { "" }
    saved.extend("{padding}{if is_shouted { words.upper_ascii() } else { words }}{padding}")
    if index == typed.size - 1 and not last_is_ended { break }
    saved.extend(ending.bytes())
  }

  with_files(() => {
    write_file("plain", plain)
    write_file("saved", saved)
    checked = run_command("check --depth 1 saved")
    expect checked.exit_code == 0 and checked == run_command("check --depth 1 plain")
    expect run_command("play --calm", input: saved) == run_command("play --calm", input: plain)
  })
}

// Returns what a game prints after its opening.
fn answers(input: Str, options: Str = "--calm") -> Text {
  opening = run_command("play {options}", input: "").stdout
  result = run_command("play {options}", input: input)
  expect result.exit_code == 0 and result.stdout.starts_with(opening)
  result.stdout[opening.size..]
}

test "cancel #2 is refused, and cancels nothing" with scenarios {
  with_files(() => {
    shown = answers("begin loot; begin open south; step\ncancel #2\nspells\ncancel 2\n")
    expect shown.ends_with("""
      > cancel #2
      Write the number without a #.

      > spells
      Spell 1 (loot, from the gate) has taken 1 of its 4 steps.
        It has locked gate.goblins.
        Next it needs gate.gold.
      Spell 2 (open, from the gate) has taken 1 of its 4 steps.
        It has locked gate.south.
        It's waiting for spell 1 to free gate.goblins.

      > cancel 2
      Spell 2 fizzles: you let it go.
          #3  spell 2 ends, wholly undone

      """)
  })
}

test "a # before a digit spoils just its own command, awake or not, and any other is a comment"
    with scenarios {
  input = """
    quiet; begin loot
    finish#1; step 1 # see #1; cancel
    spells #all
    blackout; notebook #3; wake #4 # now
    """
  with_files(() => {
    expect answers(input).ends_with("""
      > finish#1
      Write the number without a #.

      > step 1
      Done.

      > spells
      Spell 1 (loot, from the gate) has taken 1 of its 4 steps.
        It has locked gate.goblins.
        Next it needs gate.gold.

      > blackout
      *** You BLACK OUT, on purpose. ***
      You're out cold. Type "wake", or first "look" at what's in "storage".

      > notebook #3
      Write the number without a #.

      > wake #4
      Write the number without a #.

      """)
  })
}

test "check refuses cancel #2, but not a #2 in a comment" with scenarios {
  with_files(() => {
    write_file("bad", "# Record #1 comes first\nbegin loot; begin drop 1\ncancel #2\n")
    expect run_command("check bad")
      == CommandResult { exit_code: 2, stderr: "wizard: line 3: Write the number without a #.\n" }

    write_file(
      "good",
      """
        # Record #1 comes first
        begin loot; begin drop 1 #slowly, as in #2
        cancel 2 # not #1
        finish #
        """,
    )
    result = run_command("check good")
    expect result.exit_code == 0
    expect result.stdout.starts_with("The adventure has 4 orders and makes 6 writes.\n")
    expect result.stdout.contains("All 1,369 trials kept")
    expect result.stdout.contains("So did 2,867 more")
  })
}

// A # and a number, to be put anywhere in a command.
data Hashed { at: u8, number: u8, is_spaced: Bool }

fn Hashed.put_in(self, command: Str) -> Text {
  at = command.size - Int(@at) % (command.size + 1)
  space = if @is_spaced { " " } else { "" }
  "{command[..at]}{space}#{@number}{space}{command[at..]}"
}

test "any command with a # before a digit is refused, and the game goes on as after nonsense" (
  typed: List<(u8, Hashed?, Ending)>,
  seed: u8,
) with scenarios {
  set_time_limit(120s)
  var saved = List<u8>(), plain = "", refused = List<Text>()
  for (pick, hashed, ending) in typed {
    command = pick_commands([pick])[0]
    if hashed?.put_in(command) is some(spoiled) {
      saved.extend(spoiled)
      plain.add("nonsense {refused.size}\n")
      refused.push(spoiled.trim())
    } else {
      saved.extend(command)
      plain.add("{command}\n")
    }

    saved.extend(ending.bytes())
  }

  with_files(() => {
    var expected = run_command("play --seed {seed}", input: plain)
    for index, command in refused {
      expected.stdout = expected.stdout.replace(
        "> nonsense {index}\nThat isn't something that you know how to do. Try \"help\".\n",
        "> {command}\nWrite the number without a #.\n",
      )
    }

    expect run_command("play --seed {seed}", input: saved) == expected
  })
}

test "check refuses any command with a # before a digit, and gives its line" (
  earlier: List<Ending>,
  pick: u8,
  hashed: Hashed,
  ending: Ending,
) with scenarios {
  set_time_limit(120s)
  start = earlier.flat_map(it => concat(["loot", it.bytes()]))
  number = start.count(byte => byte == '\n') + 1
  spoiled = hashed.put_in(pick_commands([pick])[0])
  with_files(() => {
    write_file("saved", concat([start, spoiled, ending.bytes(), "flush"]))
    expect run_command("check saved") == CommandResult {
      exit_code: 2,
      stderr: "wizard: line {number}: Write the number without a #.\n",
    }
  })
}

test "a bad script or option exits with 2" with scenarios {
  with_files(() => {
    expect run_command("check wall")
      == CommandResult { exit_code: 2, stderr: "wizard: line 2: There's only a wall that way.\n" }
    for arguments in ["check typo", "check missing", "check --depth 0", "check --memory 14"] {
      result = run_command(arguments)
      expect result.exit_code == 2 and result.stdout == ""
    }
  })
}

test "with no command it plays, echoing input that's piped, until that ends or quits"
    with scenarios {
  with_files(() => {
    result = run_command("", input: "QUIET; loot  # Mine!\nquit\nlook\n")
    expect result.exit_code == 0 and result.stdout.starts_with("THE FORGETFUL WIZARD'S NOTEBOOK\n")
    expect result.stdout.ends_with(
      "> loot\nThe gate's gold flies into your purse. Spell 1 is committed.\n\n"
        + "> quit\nYou close the notebook.\n"
    )
    expect run_command("play", input: "").exit_code == 0
  })
}

test "a seed repeats the blackouts, and a calm game has none" with scenarios {
  with_files(() => {
    input = "e; w; ".repeat(10)
    stormy = run_command("play --seed 3", input: input)
    expect stormy.stdout.contains("BLACK OUT")
      and run_command("play --seed 3", input: input) == stormy
    expect not run_command("play --calm", input: input).stdout.contains("BLACK OUT")
  })
}

test "seed 16 blacks out as early as fate may, and seed 36 as late" with scenarios {
  with_files(() => {
    expect answers("quiet\n" + "drop 0\n".repeat(16), "--seed 16")
      .contains("*** You BLACK OUT, while writing record #31, smudging 3 of its 32 bytes. ***")
    expect answers("quiet\n" + "drop 0\n".repeat(38), "--seed 36")
      .contains("*** You BLACK OUT, while writing record #76, after 22 of its 32 bytes. ***")
  })
}

test "on a terminal it prompts, and recovery takes its time" with scenarios {
  with_files(() => {
    game = start_command("play --calm", has_terminal: true)
    game.type_text("loot; blackout; wake\n")
    expect becomes_true(1s, () => game.terminal_output().contains("You wake"))
    expect not game.terminal_output().contains("It all comes back")
    expect becomes_true(5s, () => game.terminal_output().ends_with("> "))
    game.type_text("quit\n")
    expect game.wait_for_exit(1s) == 0
  })
}

// Runs a scene in which nothing takes any time but the game's own pauses.
fn with_exact_times(scene: fn()) {
  sim.set_max_delay(0ms)
  with_files(scene)
}

// Waits, and then lets the game do whatever is due at that very moment.
fn wait_through(time: Duration) {
  wait(time)
  _ = tasks.sleep(0s)
}

const long_unsaved: [u8] = embed "../adventures/long_unsaved.txt"

test "waking from 400 unsaved orders is over in 3 seconds on a terminal" with scenarios {
  with_exact_times(() => {
    game = start_command("play --calm", has_terminal: true)
    game.type_bytes(long_unsaved)
    wait(1s)
    game.type_text("blackout; wake\n")
    wait_through(3s)
    expect game.terminal_output().contains("It all comes back")
    expect game.terminal_output().ends_with("> ")
  })
}

fn unstyled(shown: Str) -> Text {
  shown.replace("\u{1b}[2m", "").replace("\u{1b}[1m", "").replace("\u{1b}[0m", "").replace("\r", "")
}

// Watches a wake on a terminal after these commands, and returns how many lines it has.
fn expect_paced_wake(commands: Str) -> Size {
  expected = copy answers("{commands}\nwake")[answers(commands).size + "\n> wake\n".size..]
  line_count = expected.count("\n")
  total = if line_count <= 50 { line_count * 60ms } else { 3s }

  game = start_command("play --calm", has_terminal: true)
  game.type_text("{commands}\n")
  wait(1s + 3s * commands.count("wake"))
  start = game.terminal_output().size
  game.type_text("wake\n")

  // The simulator takes a millisecond over a very large recovery, before its first line.
  wait_through(0s)
  if game.terminal_output().size == start { wait_through(1ms) }

  wait_through(total / 2)
  expect game.terminal_output()[start..].count("\n") == line_count / 2 + 1
  wait_through(total / 2 - 1ms)
  expect not game.terminal_output().ends_with("> ")
  wait_through(1ms)
  expect unstyled(game.terminal_output()[start..]) == "{expected}\n> "
  line_count
}

type SpellCount = Int where 0 <= it <= 200

test "any wake shows every line in order, at 60 ms each or sharing 3 seconds" (
  picks: List<u8>,
  unfinished: SpellCount,
) with scenarios {
  set_time_limit(120s)
  commands = pick_commands(picks).join(";") + ";begin loot".repeat(unfinished)
  with_exact_times(() => { _ = expect_paced_wake("{commands}; drop 0; blackout") })
}

test "the pauses are right on both sides of 50 lines, and with more lines than milliseconds"
    with scenarios {
  set_time_limit(120s)
  with_exact_times(() => {
    expect expect_paced_wake("begin loot;".repeat(11) + "loot; blackout") == 49
    expect expect_paced_wake("begin loot;".repeat(11) + "east; blackout") == 50
    expect expect_paced_wake("begin loot;".repeat(12) + "loot; blackout") == 51
    expect expect_paced_wake("begin loot;".repeat(2000) + "drop 0; blackout") > 4000
  })
}

test "a wake has no pauses if its output is piped" with scenarios {
  with_exact_times(() => {
    game = start_command("play --calm", has_piped_output: true, has_terminal: true)
    wait(1s)
    game.type_text("loot; blackout; wake\n")
    wait(1ms)
    expect game.stdout().ends_with("Your purse holds 5 gold.\n\n> ")
  })
}

// Returns the lines that a calm game shows on a terminal, with their styles.
fn watch(commands: Str) -> List<Text> {
  game = start_command("play --calm", piped_input: commands.bytes, has_terminal: true)
  expect game.wait_for_exit(1h) == 0
  game.terminal_output().lines().map(line => "{line}")
}

test "a terminal dims a spell's records, but no part of the map or the help" with scenarios {
  with_files(() => {
    shown = watch("e; s; help")
    expect shown.has("\u{1b}[2m    #1  spell 1 begins: walk, from the gate\u{1b}[0m")
    expect shown.has("              | well        |")
    expect shown.has("           drop N           leave N gold here")
  })
}

test "a terminal dims just the machinery of orders and recoveries, and makes blackouts bold" (
  picks: List<u8>,
) with scenarios {
  set_time_limit(120s)
  commands = pick_commands(picks).join(";")
  with_files(() => {
    var styled = List<Text>(), is_narrated = false
    for line in run_command("play --calm", input: commands).stdout.lines() {
      if line.strip_prefix("> ") is some(typed) { is_narrated = typed == "wake" or is_order(typed) }
      styled.push(
        if is_narrated and reads_as_machinery(line) {
          "\u{1b}[2m{line}\u{1b}[0m"
        } else if line.contains("BLACK OUT") {
          "\u{1b}[1m{line}\u{1b}[0m"
        } else {
          "{line}"
        }
      )
    }

    expect watch(commands) == styled
  })
}

test "a search with too many trials to count exits with 2" with scenarios {
  with_files(() => {
    expect run_command("check short --depth 20") == CommandResult {
      exit_code: 2,
      stderr: "wizard: that's too many trials to count, so lower --depth\n",
    }
  })
}

test "--skip names its four rules in the help, and when it refuses any other" with scenarios {
  with_files(() => {
    for command in ["play"] {
      help = run_command("{command} --help").stdout
      expect help.contains("--skip RULE") and Rule.all.all(rule => help.contains("{rule}"))
      for other in ["locks", "write_ahead", "UNDO", "re", ""] {
        expect run_command("{command} --skip={other}") == CommandResult {
          exit_code: 2,
          stderr: "wizard: --skip has to be one of write-ahead, commit, redo, undo (see --help)\n",
        }
      }
    }

    expect run_command("marathon --skip undo").exit_code == 2
  })
}
