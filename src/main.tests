// These tests run the real main on a simulated machine.
import server/scenarios {
  CommandResult, becomes_true, run_command, start_command, wait, write_file,
}
import sim
import tasks
import ./adventure { Adventure }
import ./transcript { is_order, pick_commands, reads_as_machinery, recorded }

fn with_files(scene: fn()) {
  files = [("short", "checkpoint\n"), ("typo", "loot\nlot\n"), ("wall", "# Oops.\nnorth\n")]
  scenarios.run(main, autostart: false, files: files.map(x => (x.0, x.1.bytes)), scene)
}

test "check counts the trials of a script that it's given" with scenarios {
  with_files(() => {
    result = run_command("check short")
    expect result.exit_code == 0
    expect result.stdout.starts_with("The adventure has 1 order and makes 3 writes.\n")
    expect result.stdout.contains(" 268  trials with 2 blackouts\n")
    expect result.stdout.contains("All 284 trials kept")
    expect result.stdout.contains("So did 1,072 more, in which he played on")
  })
}

test "check reads a script that begins with a byte-order mark" with scenarios {
  with_files(() => {
    write_file("marked", "\u{feff}checkpoint\r\n")
    expect run_command("check marked") == run_command("check short")
  })
}

test "check refuses an adventure whose lines end in a bare carriage return" with scenarios {
  (text, number) = each(
    ("# mine\rloot\reast\r", 1),
    ("loot # first\rloot\reast\r", 1),
    ("loot # fine\r\ncancel #2 # first\rwest\n", 2),
  )
  with_files(() => {
    write_file("a.txt", text)
    stderr = "wizard: line {number}: End each line with a line feed.\n"
    expect run_command("check a.txt") == CommandResult { exit_code: 2, stderr }
  })
}

test "check allows a carriage return between words, or with only blanks after it" with scenarios {
  with_files(() => {
    write_file("a.txt", "# Windows\r\ndrop\r0 # nothing\r \t\r\n# the end\r")
    result = run_command("check a.txt")
    expect result.stdout.contains("The adventure has 1 order and")
    expect result == CommandResult { exit_code: 0, stdout: recorded("check_returns") }
  })
}

// What an adventure's line can be made of.
table Piece    | text: Str {
  order        | ";flush;"
  hash         | "#"
  digit        | "2"
  space        | " "
  tab          | "\t"
  form_feed    | "\u{c}"
  vertical_tab | "\u{b}"
  bare_return  | "\r"
  hash_return  | " #\r"
}

// Reads a piece at a time, as the rule in README.md has it.
fn hides_something(pieces: [Piece]) -> Bool {
  var is_comment = false, has_returned = false
  for index, piece in pieces {
    if has_returned and piece is not :space | :tab | :form_feed | :bare_return { return true }
    if piece is :hash_return or (piece is :hash and pieces.get(index + 1) != :digit) {
      is_comment = true
    }

    if is_comment and piece is :bare_return | :hash_return { has_returned = true }
  }

  false
}

test "check asks for a line feed on just the lines that hide something, before any other refusal" (
  earlier: List<Bool>,
  pieces: List<Piece>,
  is_ended: Bool,
) with scenarios {
  set_time_limit(120s)
  start = earlier.map(is_windows => if is_windows { "# fine\r\n" } else { "flush\r\r\n" }).join("")
  line = pieces.map(piece => piece.text).join("")
  stderr = "wizard: line {earlier.size + 1}: End each line with a line feed.\n"
  with_files(() => {
    write_file("saved", "{start}{line}{if is_ended { "\nflush" } else { "" }}")
    result = run_command("check saved --depth 1")
    expect (result == CommandResult { exit_code: 2, stderr }) == hides_something(pieces)
  })
}

test "in the game, a comment runs on past a carriage return" with scenarios {
  with_files(() => {
    expect answers("flush # mine\rloot\reast\r") == "\n> flush\nDone.\n"
  })
}

// An order that's never refused, and how it was typed.
data Typed { order: u8, is_shouted: Bool, is_padded: Bool, ending: Ending }

type Ending = semicolon | lf | crlf | blank_line | comment(List<u8>) | comment_with_number

fn Ending.bytes(self) -> List<u8> {
  match self {
    :semicolon => concat([";"])
    :lf => concat(["\n"])
    :crlf => concat(["\r\n"])
    :blank_line => concat(["\n\n"])
    :comment(bytes) => {
      remark = bytes.filter(byte => byte != '\n')
      concat([if remark is ['0'..='9', ..] { "# " } else { "#" }, remark, "\n"])
    }
    :comment_with_number => concat([" # see #2; cancel\n"])
  }
}

// The game allows any comment, but check refuses one that goes on after a carriage return.
fn Ending.for_check(self) -> Ending {
  if self is :comment(bytes) { :comment(bytes.filter(byte => byte != '\r')) } else { self }
}

test "check and play find the same orders in a file, however it was typed and saved" (
  typed: List<Typed>,
  is_marked: Bool,
  last_is_ended: Bool,
) with scenarios {
  set_time_limit(120s)
  var plain = "", saved = concat([if is_marked { "\u{feff}" } else { "" }]), input = copy saved
  for index, Typed { order, is_shouted, is_padded, ending } in typed {
    words = ["loot", "drop 1", "begin loot", "flush"][order % 4]
    plain.add("{words}\n")
    padding = if is_padded { " \t" } else { "" }
    command = "{padding}{if is_shouted { words.upper_ascii() } else { words }}{padding}"
    saved.extend(command)
    input.extend(command)
    if index == typed.size - 1 and not last_is_ended { break }
    saved.extend(ending.for_check().bytes())
    input.extend(ending.bytes())
  }

  with_files(() => {
    write_file("plain", plain)
    write_file("saved", saved)
    checked = run_command("check --depth 1 saved")
    expect checked.exit_code == 0 and checked == run_command("check --depth 1 plain")
    expect run_command("play --calm", input: input) == run_command("play --calm", input: plain)
  })
}

// Returns what a game prints after its opening. With a rule to `skip`, the opening has to be the
// usual one and a line that names the rule.
fn answers(input: Str, options: Str = "--calm", skip: Str? = none, exit_code: Int = 0) -> Text {
  var arguments = "play {options}"
  var opening = run_command(arguments, input: "").stdout
  if skip is some(rule) {
    arguments.add(" --skip {rule}")
    opening.add("This is a lesson, and can't be won: you skip {rule}.\n")
  }

  result = run_command(arguments, input: input)
  expect result.exit_code == exit_code and result.stdout.starts_with(opening)
  result.stdout[opening.size..]
}

test "cancel #2 is refused, and cancels nothing" with scenarios {
  with_files(() => {
    shown = answers("begin loot; begin open south; step\ncancel #2\nspells\ncancel 2\n")
    expect shown.contains("> cancel #2\nWrite the number without a #.\n")
    expect shown.contains("> cancel 2\nSpell 2 fizzles: you let it go.\n")
    expect shown.ends_with(recorded("hashed_cancel"))
  })
}

test "a # before a digit spoils just its own command, awake or not, and any other is a comment"
    with scenarios {
  input = """
    quiet; begin loot
    finish#1; step 1 # see #1; cancel
    spells #all
    blackout; notebook #3; wake #4 # now
    """
  with_files(() => {
    shown = answers(input)
    expect shown.contains("> finish#1\nWrite the number without a #.\n\n> step 1\nDone.\n")
    expect shown.contains("> wake #4\nWrite the number without a #.\n")
    expect shown.ends_with(recorded("hashes"))
  })
}

test "check refuses cancel #2, but not a #2 in a comment" with scenarios {
  with_files(() => {
    write_file("bad", "# Record #1 comes first\nbegin loot; begin drop 1\ncancel #2\n")
    expect run_command("check bad")
      == CommandResult { exit_code: 2, stderr: "wizard: line 3: Write the number without a #.\n" }

    write_file(
      "good",
      """
        # Record #1 comes first
        begin loot; begin drop 1 #slowly, as in #2
        cancel 2 # not #1
        finish #
        """,
    )
    result = run_command("check good")
    expect result.exit_code == 0
    expect result.stdout.starts_with("The adventure has 4 orders and makes 6 writes.\n")
    expect result.stdout.contains("All 1,369 trials kept")
    expect result.stdout.contains("So did 2,867 more")
  })
}

// A # and a number, to be put anywhere in a command.
data Hashed { at: u8, number: u8, is_spaced: Bool }

fn Hashed.put_in(self, command: Str) -> Text {
  at = command.size - Int(@at) % (command.size + 1)
  space = if @is_spaced { " " } else { "" }
  "{command[..at]}{space}#{@number}{space}{command[at..]}"
}

test "any command with a # before a digit is refused, and the game goes on as after nonsense" (
  typed: List<(u8, Hashed?, Ending)>,
  seed: u8,
) with scenarios {
  set_time_limit(120s)
  var saved = List<u8>(), plain = "", refused = List<Text>()
  for (pick, hashed, ending) in typed {
    command = pick_commands([pick])[0]
    if hashed?.put_in(command) is some(spoiled) {
      saved.extend(spoiled)
      plain.add("nonsense {refused.size}\n")
      refused.push(spoiled.trim())
    } else {
      saved.extend(command)
      plain.add("{command}\n")
    }

    saved.extend(ending.bytes())
  }

  with_files(() => {
    var expected = run_command("play --seed {seed}", input: plain)
    for index, command in refused {
      expected.stdout = expected.stdout.replace(
        "> nonsense {index}\nThat isn't something that you know how to do. Try \"help\".\n",
        "> {command}\nWrite the number without a #.\n",
      )
    }

    expect run_command("play --seed {seed}", input: saved) == expected
  })
}

test "check refuses any command with a # before a digit, and gives its line" (
  earlier: List<Ending>,
  pick: u8,
  hashed: Hashed,
  ending: Ending,
) with scenarios {
  set_time_limit(120s)
  start = earlier.flat_map(it => concat(["loot", it.for_check().bytes()]))
  number = start.count(byte => byte == '\n') + 1
  spoiled = hashed.put_in(pick_commands([pick])[0])
  with_files(() => {
    write_file("saved", concat([start, spoiled, ending.for_check().bytes(), "flush"]))
    expect run_command("check saved") == CommandResult {
      exit_code: 2,
      stderr: "wizard: line {number}: Write the number without a #.\n",
    }
  })
}

test "a bad script or option exits with 2" with scenarios {
  with_files(() => {
    expect run_command("check wall")
      == CommandResult { exit_code: 2, stderr: "wizard: line 2: There's only a wall that way.\n" }
    for arguments in ["check typo", "check missing", "check --depth 0", "check --memory 14"] {
      result = run_command(arguments)
      expect result.exit_code == 2 and result.stdout == ""
    }
  })
}

test "with no command it plays, echoing input that's piped, until that ends or quits"
    with scenarios {
  with_files(() => {
    result = run_command("", input: "QUIET; loot  # Mine!\nquit\nlook\n")
    expect result.exit_code == 0 and result.stdout.starts_with("THE FORGETFUL WIZARD'S NOTEBOOK\n")
    expect result.stdout.ends_with(
      "> loot\nThe gate's gold flies into your purse. Spell 1 is committed.\n\n"
        + "> quit\nYou close the notebook.\n"
    )
    expect run_command("play", input: "").exit_code == 0
  })
}

test "the echo has one space for each tab, form feed or carriage return between words"
    with scenarios {
  gap = each("\t", "\u{c}", "\r", "\t\t", "\r \u{c}\t")
  with_files(() => {
    expect answers("{gap}flush{gap}gate{gap}\n") == "\n> flush{" ".repeat(gap.size)}gate\nDone.\n"
  })
}

test "the echo marks any other control character" with scenarios {
  control = each("\u{0}", "\u{8}", "\u{b}", "\u{1b}", "\u{7f}", "\u{85}")
  with_files(() => {
    expect answers("flush\t{control}gate\n").starts_with("\n> flush \u{fffd}gate\nWhich page?")
  })
}

test "a seed repeats the blackouts, and a calm game has none" with scenarios {
  with_files(() => {
    input = "e; w; ".repeat(10)
    stormy = run_command("play --seed 3", input: input)
    expect stormy.stdout.contains("BLACK OUT")
      and run_command("play --seed 3", input: input) == stormy
    expect not run_command("play --calm", input: input).stdout.contains("BLACK OUT")
  })
}

test "seed 16 blacks out as early as fate may, and seed 36 as late" with scenarios {
  with_files(() => {
    expect answers("quiet\n" + "drop 0\n".repeat(16), "--seed 16")
      .contains("*** You BLACK OUT, while writing record #31, smudging 3 of its 32 bytes. ***")
    expect answers("quiet\n" + "drop 0\n".repeat(38), "--seed 36")
      .contains("*** You BLACK OUT, while writing record #76, after 22 of its 32 bytes. ***")
  })
}

test "on a terminal it prompts, and recovery takes its time" with scenarios {
  with_files(() => {
    game = start_command("play --calm", has_terminal: true)
    game.type_text("loot; blackout; wake\n")
    expect becomes_true(1s, () => game.terminal_output().contains("You wake"))
    expect not game.terminal_output().contains("It all comes back")
    expect becomes_true(5s, () => game.terminal_output().ends_with("> "))
    game.type_text("quit\n")
    expect game.wait_for_exit(1s) == 0
  })
}

// Runs a scene in which nothing takes any time but the game's own pauses.
fn with_exact_times(scene: fn()) {
  sim.set_max_delay(0ms)
  with_files(scene)
}

// Waits, and then lets the game do whatever is due at that very moment.
fn wait_through(time: Duration) {
  wait(time)
  _ = tasks.sleep(0s)
}

const long_unsaved: [u8] = embed "../adventures/long_unsaved.txt"

test "waking from 400 unsaved orders is over in 3 seconds on a terminal" with scenarios {
  with_exact_times(() => {
    game = start_command("play --calm", has_terminal: true)
    game.type_bytes(long_unsaved)
    wait(1s)
    game.type_text("blackout; wake\n")
    wait_through(3s)
    expect game.terminal_output().contains("It all comes back")
    expect game.terminal_output().ends_with("> ")
  })
}

fn unstyled(shown: Str) -> Text {
  shown.replace("\u{1b}[2m", "").replace("\u{1b}[1m", "").replace("\u{1b}[0m", "").replace("\r", "")
}

// Watches a wake on a terminal after these commands, and returns how many lines it has.
fn expect_paced_wake(commands: Str) -> Size {
  expected = copy answers("{commands}\nwake")[answers(commands).size + "\n> wake\n".size..]
  line_count = expected.count("\n")
  total = if line_count <= 50 { line_count * 60ms } else { 3s }

  game = start_command("play --calm", has_terminal: true)
  game.type_text("{commands}\n")
  wait(1s + 3s * commands.count("wake"))
  start = game.terminal_output().size
  game.type_text("wake\n")

  // The simulator takes a millisecond over a very large recovery, before its first line.
  wait_through(0s)
  if game.terminal_output().size == start { wait_through(1ms) }

  wait_through(total / 2)
  expect game.terminal_output()[start..].count("\n") == line_count / 2 + 1
  wait_through(total / 2 - 1ms)
  expect not game.terminal_output().ends_with("> ")
  wait_through(1ms)
  expect unstyled(game.terminal_output()[start..]) == "{expected}\n> "
  line_count
}

type SpellCount = Int where 0 <= it <= 200

test "any wake shows every line in order, at 60 ms each or sharing 3 seconds" (
  picks: List<u8>,
  unfinished: SpellCount,
) with scenarios {
  set_time_limit(120s)
  commands = pick_commands(picks).join(";") + ";begin loot".repeat(unfinished)
  with_exact_times(() => { _ = expect_paced_wake("{commands}; drop 0; blackout") })
}

test "the pauses are right on both sides of 50 lines, and with more lines than milliseconds"
    with scenarios {
  set_time_limit(120s)
  with_exact_times(() => {
    expect expect_paced_wake("begin loot;".repeat(11) + "loot; blackout") == 49
    expect expect_paced_wake("begin loot;".repeat(11) + "east; blackout") == 50
    expect expect_paced_wake("begin loot;".repeat(12) + "loot; blackout") == 51
    expect expect_paced_wake("begin loot;".repeat(2000) + "drop 0; blackout") > 4000
  })
}

test "a wake has no pauses if its output is piped" with scenarios {
  with_exact_times(() => {
    game = start_command("play --calm", has_piped_output: true, has_terminal: true)
    wait(1s)
    game.type_text("loot; blackout; wake\n")
    wait(1ms)
    expect game.stdout().ends_with("Your purse holds 5 gold.\n\n> ")
  })
}

// Returns the lines that a calm game shows on a terminal, with their styles.
fn watch(commands: Str) -> List<Text> {
  game = start_command("play --calm", piped_input: commands.bytes, has_terminal: true)
  expect game.wait_for_exit(1h) == 0
  game.terminal_output().lines().map(line => "{line}")
}

test "a terminal dims a spell's records, but no part of the map or the help" with scenarios {
  with_files(() => {
    shown = watch("e; s; help")
    expect shown.has("\u{1b}[2m    #1  spell 1 begins: walk, from the gate\u{1b}[0m")
    expect shown.has("              | well        |")
    expect shown.has("           drop N           leave N gold here")
  })
}

test "a terminal dims just the machinery of orders and recoveries, and makes blackouts bold" (
  picks: List<u8>,
) with scenarios {
  set_time_limit(120s)
  commands = pick_commands(picks).join(";")
  with_files(() => {
    var styled = List<Text>(), is_narrated = false
    for line in run_command("play --calm", input: commands).stdout.lines() {
      if line.strip_prefix("> ") is some(typed) { is_narrated = typed == "wake" or is_order(typed) }
      styled.push(
        if is_narrated and reads_as_machinery(line) {
          "\u{1b}[2m{line}\u{1b}[0m"
        } else if line.contains("BLACK OUT") {
          "\u{1b}[1m{line}\u{1b}[0m"
        } else {
          "{line}"
        }
      )
    }

    expect watch(commands) == styled
  })
}

test "a search with too many trials to count exits with 2" with scenarios {
  options = each("--depth 16", "--depth 20", "--depth 10 --every-byte")
  with_files(() => {
    write_file("empty", "")
    expect run_command("check {each("short", "empty")} {options}") == CommandResult {
      exit_code: 2,
      stderr: "wizard: that's too many trials to count, so lower --depth\n",
    }
  })
}

test "with a rule skipped, no search is too deep" with scenarios {
  with_files(() => {
    write_file("a.txt", "loot\n")
    result = run_command("check a.txt --skip commit --every-byte --depth 20")
    expect result.stdout.contains("A trial FAILED.")
    expect result == CommandResult { exit_code: 1, stdout: recorded("check_skip_deepest") }
  })
}

test "--skip names its four rules in the help, and when it refuses any other" with scenarios {
  with_files(() => {
    for command in ["play", "check"] {
      help = run_command("{command} --help").stdout
      expect help.contains("--skip RULE") and Rule.all.all(rule => help.contains("{rule}"))
      for other in ["locks", "write_ahead", "UNDO", "re", ""] {
        expect run_command("{command} --skip={other}") == CommandResult {
          exit_code: 2,
          stderr: "wizard: --skip has to be one of write-ahead, commit, redo, undo (see --help)\n",
        }
      }
    }

    expect run_command("marathon --skip undo").exit_code == 2
  })
}

test "any option that's given twice is refused by name, even with the same value" with scenarios {
  (command, name, first, second) = each(
    ("play --calm", "--skip", " commit", " undo"),
    ("play", "--calm", "", ""),
    ("play", "--seed", " 1", "=1"),
    ("play", "--memory", "=4", " 5"),
    ("check short", "--depth", " 1", " 1"),
    ("check short", "--every-byte", "", ""),
    ("check short", "--memory", " 4", " 5"),
    ("check short", "--skip", "=undo", "=undo"),
    ("marathon", "--records", " 5", " 6"),
    ("marathon --records 5", "--memory", " 13", " 1"),
    ("marathon --records 5", "--seed", " -1", " 1"),
  )
  with_files(() => {
    expect run_command("{command} {name}{first} {name}{second}", input: "")
      == CommandResult { exit_code: 2, stderr: "wizard: {name} was given twice (see --help)\n" }
  })
}

test "an adventure's name isn't taken for a repeated option" with scenarios {
  with_files(() => {
    for name in ["check", "--every-byte"] {
      write_file(name, "checkpoint\n")
      expect run_command("check --depth 1 --every-byte -- {name}").exit_code == 0
    }

    expect run_command("check check --depth 1 --memory 1").exit_code == 0
  })
}

test "without write-ahead, a page's stamp can hide harm until a later wake" with scenarios {
  input = """
    begin loot; step; step; step; step; cancel; flush
    blackout; wake
    loot; blackout; wake
    storage; loot
    """
  with_files(() => {
    shown = answers(input, skip: "write-ahead", exit_code: 1)
    expect shown.contains("It all comes back to you.")
    expect shown.contains("#4  passed over, as its page is stamped #5:")
    expect shown.contains("RUINED.\n  gate.gold is 5 and should be 0\n")
    expect shown == recorded("skip_write_ahead_hidden_harm")
  })
}

test "without write-ahead, redo gives the stamp of a page that it doesn't read" with scenarios {
  input = "quiet; loot; east; flush gate; loot; flush hall; checkpoint\nblackout; wake; memory\n"
  with_files(() => {
    shown = answers(input, skip: "write-ahead")
    expect shown.contains("#7  passed over, as its page is stamped #11: hall.wizard")
    expect shown.contains("You remember 1 of at most 4 pages.\n  purse ")
    expect shown.ends_with(recorded("skip_write_ahead_unread_page"))
  })
}

test "without commit, a spell survives only if something else wrote its record" with scenarios {
  input = """
    loot; checkpoint; blackout; wake
    east; notebook 1; blackout; wake
    notebook 3; quit
    """
  with_files(() => {
    shown = answers(input, skip: "commit", exit_code: 1)
    expect shown.contains("#3  redone: purse.gold is 5")
    expect shown.contains("RUINED.\n  gate.wizard is 1 and should be 0\n")
    expect shown == recorded("skip_commit")
  })
}

test "without redo, play goes on if the pages had every change" with scenarios {
  input = """
    loot; begin drop 2; step; step; flush
    blackout; wake
    drop 1
    """
  with_files(() => {
    shown = answers(input, skip: "redo")
    expect shown.contains("REDO. You skip it.")
    expect shown.contains("Spell 3 is committed.")
    expect shown == recorded("skip_redo")
  })
}

test "without undo, a cancel still undoes, but half a walk loses the wizard" with scenarios {
  input = """
    begin loot; step; step; step; cancel
    doom 7; east; wake
    look; wake; cancel #1; memory
    """
  with_files(() => {
    shown = answers(input, skip: "undo", exit_code: 1)
    expect shown.contains("#3  spell 1 compensates for #2: gate.gold back to 5")
    expect shown.contains("RUINED.\n  gate.wizard is 0 and should be 1\n")
    expect shown == recorded("skip_undo")
  })
}

test "check says so if skipping a rule did no harm, though a spell was left unfinished"
    with scenarios {
  with_files(() => {
    write_file("a.txt", "drop 0\n")
    result = run_command("check a.txt --skip undo --depth 1")
    expect result.stdout.contains("Skipping undo did no harm this time.")
    expect result == CommandResult { exit_code: 0, stdout: recorded("check_skip_harmless") }
  })
}

test "check gives the heist's commands up to the one that's struck" with scenarios {
  with_files(() => {
    result = run_command("check --skip write-ahead")
    expect result.stdout.contains("doom 38 lost\nloot\n")
    expect result.stdout.contains("flush\nfinish open\nwake\n")
    expect result == CommandResult { exit_code: 1, stdout: recorded("check_skip_heist") }
  })
}

test "check gives the commands for a trial that fails in the sequel" with scenarios {
  with_files(() => {
    write_file("a.txt", "loot\n")
    result = run_command("check a.txt --skip write-ahead")
    expect result.stdout.contains("at write 7 of the sequel to recovery 1")
    expect result.stdout.contains("wake\ndoom 7 lost\n")
    expect result == CommandResult { exit_code: 1, stdout: recorded("check_skip_sequel") }
  })
}

test "check gives all of an adventure that's stopped at its end, as the game echoes it"
    with scenarios {
  with_files(() => {
    write_file("a.txt", "LOOT ; e  # nothing is written\n")
    result = run_command("check a.txt --skip commit --memory 13")
    expect result.stdout.contains("\nloot\ne\nblackout\nwake\n")
    expect result == CommandResult { exit_code: 1, stdout: recorded("check_skip_at_end") }
  })
}

// Picks orders that the wizard doesn't refuse, and types them untidily.
fn untidy_script(typed: [Typed]) -> List<u8> {
  var adventure = Adventure.new(4), saved = concat(["\u{feff}"])
  for Typed { order, is_shouted, is_padded, ending } in typed {
    words = pick_commands([order])[0]
    adventure.obey(script.parse(words)[0].order) catch _ { continue }
    padded = if is_padded { " {words.replace(" ", "\t\r\u{c} ")}\t" } else { words }
    saved.extend(if is_shouted { padded.upper_ascii() } else { padded })
    saved.extend(ending.for_check().bytes())
  }

  saved
}

test "the commands that check prints ruin the game at their last wake, with its wrong number" (
  typed: List<Typed>,
  skipped: Rule,
  memory: Capacity,
) with scenarios {
  set_time_limit(120s)
  with_files(() => {
    write_file("saved", untidy_script(typed))
    checked = run_command("check saved --memory {memory} --skip {skipped}")
    (report, advice) = checked.stdout.cut_text(".\n\nTo watch it, type these into: wizard ")
    (arguments, commands) = (advice else panic("every rule does harm by the sequel")).cut('\n')
    wrong = report.cut_text("after the next recovery, ").1 else panic("it names the wrong number")

    played = run_command(arguments, input: commands else "")
    expect checked.exit_code == 1 and played.exit_code == 1
    expect not played.stdout.contains("too late")
    echoes = played.stdout.lines().filter_map(line => line.strip_prefix("> "))
    expect echoes == (commands else "").lines()
    last = played.stdout.split_text("\n> ").last() else ""
    first_wrong = wrong.replace(" was ", " is ").replace(" not ", " should be ")
    expect last.starts_with("wake\n") and last.contains("RUINED.\n  {first_wrong}\n")
  })
}

test "flushing the oldest dirty pages lets redo begin later" with scenarios {
  input = "loot; east\nFLUSH Purse; flush gate; memory\ncheckpoint; blackout; wake\n"
  with_files(() => {
    shown = answers(input)
    expect shown.contains("REDO. You repeat history from #7,")
    expect shown == recorded("flush_oldest")
  })
}

test "flushing a page is just done if it's clean or not in memory, or the game is quiet"
    with scenarios {
  input = "loot; flush purse; flush purse; flush vault; memory\nquiet; flush gate; memory\n"
  with_files(() => {
    shown = answers(input, "--calm --memory 2")
    expect shown.contains("> flush purse\nDone.\n\n> flush vault\nDone.\n")
    expect shown.contains("> flush gate\nDone.\n")
    expect shown == recorded("flush_done")
  })
}

test "a page that's flushed keeps its turn to be pushed out" with scenarios {
  input = "loot; east; flush purse\nsouth; memory\n"
  with_files(() => {
    shown = answers(input, "--calm --memory 3")
    expect shown.contains("you forget the purse page, to make room")
    expect shown == recorded("flush_keeps_turn")
  })
}

test "doom counts a flushed page as one write" with scenarios {
  input = "loot; doom 2; flush purse; flush gate\nflush gate; storage; wake\n"
  with_files(() => {
    shown = answers(input)
    expect shown.contains("> flush gate\n*** You BLACK OUT, just before writing the gate page.")
    expect shown == recorded("flush_doom")
  })
}

test "flush refuses any words but one page's name" with scenarios {
  input = "loot; flush attic; flush all; flush gate purse; flush #3\nflush\t\tgate; flush\n"
  with_files(() => {
    shown = answers(input)
    expect shown.contains("> flush attic\nWhich page?")
    expect shown.contains("> flush all\nWhich page?")
    expect shown.contains("> flush gate purse\nWhich page?")
    expect shown == recorded("flush_refused")
  })
}

test "it's too late to flush a page in a ruined game" with scenarios {
  input = "loot; flush purse; blackout; wake\nflush gate\n"
  with_files(() => {
    shown = answers(input, skip: "redo", exit_code: 1)
    expect shown.contains("> flush gate\nIt's too late for that.\n")
    expect shown == recorded("flush_too_late")
  })
}

test "check refuses a flush that names no page, and gives its line" with scenarios {
  with_files(() => {
    write_file("a.txt", "loot; flush purse\nflush east\n")
    stderr = "wizard: line 2: Which page? Say a room or the purse, as in \"flush gate\".\n"
    expect run_command("check a.txt") == CommandResult { exit_code: 2, stderr }
  })
}

test "check counts a flushed page as one write, and one that isn't in memory as none"
    with scenarios {
  with_files(() => {
    write_file("a.txt", "loot; flush purse; flush vault\n")
    result = run_command("check a.txt --depth 1")
    expect result.stdout.contains("The adventure has 3 orders and makes 5 writes.")
    expect result == CommandResult { exit_code: 0, stdout: recorded("check_flush") }
  })
}
