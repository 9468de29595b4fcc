// A # directly before a digit, which is refused and doesn't begin a comment.
import server/scenarios { CommandResult, run_command, write_file }
import ../main { answers, with_files }
import ../transcript { pick_commands, recorded }
import ./untidy { Ending }

with scenarios

test "cancel #2 is refused, and cancels nothing" {
  with_files(() => {
    shown = answers("begin loot; begin open south; step\ncancel #2\nspells\ncancel 2\n")
    expect shown.contains("> cancel #2\nWrite the number without a #.\n")
    expect shown.contains("> cancel 2\nSpell 2 fizzles: you let it go.\n")
    expect shown.ends_with(recorded("hashed_cancel"))
  })
}

test "a # before a digit spoils just its own command, awake or not, and any other is a comment" {
  input = """
    quiet; begin loot
    finish#1; step 1 # see #1; cancel
    spells #all
    blackout; notebook #3; wake #4 # now
    """
  with_files(() => {
    shown = answers(input)
    expect shown.contains("> finish#1\nWrite the number without a #.\n\n> step 1\nDone.\n")
    expect shown.contains("> wake #4\nWrite the number without a #.\n")
    expect shown.ends_with(recorded("hashes"))
  })
}

test "check refuses cancel #2, but not a #2 in a comment" {
  with_files(() => {
    write_file("bad", "# Record #1 comes first\nbegin loot; begin drop 1\ncancel #2\n")
    expect run_command("check bad")
      == CommandResult { exit_code: 2, stderr: "wizard: line 3: Write the number without a #.\n" }

    write_file(
      "good",
      """
        # Record #1 comes first
        begin loot; begin drop 1 #slowly, as in #2
        cancel 2 # not #1
        finish #
        """,
    )
    result = run_command("check good")
    expect result.exit_code == 0
    expect result.stdout.starts_with("The adventure has 4 orders and makes 6 writes.\n")
    expect result.stdout.contains("All 1,369 trials kept")
    expect result.stdout.contains("So did 2,867 more")
  })
}

// A # and a number, to be put anywhere in a command.
data Hashed { at: u8, number: u8, is_spaced: Bool }

fn Hashed.put_in(self, command: Str) -> Text {
  at = command.size - Int(@at) % (command.size + 1)
  space = if @is_spaced { " " } else { "" }
  "{command[..at]}{space}#{@number}{space}{command[at..]}"
}

test "any command with a # before a digit is refused, and the game goes on as after nonsense" (
  typed: List<(u8, Hashed?, Ending)>,
  seed: u8,
) {
  set_time_limit(120s)
  var saved = List<u8>(), plain = "", refused = List<Text>()
  for (pick, hashed, ending) in typed {
    command = pick_commands([pick])[0]
    if hashed?.put_in(command) is some(spoiled) {
      saved.extend(spoiled)
      plain.add("nonsense {refused.size}\n")
      refused.push(spoiled.trim())
    } else {
      saved.extend(command)
      plain.add("{command}\n")
    }

    saved.extend(ending.bytes())
  }

  with_files(() => {
    var expected = run_command("play --seed {seed}", input: plain)
    for index, command in refused {
      expected.stdout = expected.stdout.replace(
        "> nonsense {index}\nThat isn't something that you know how to do. Try \"help\".\n",
        "> {command}\nWrite the number without a #.\n",
      )
    }

    expect run_command("play --seed {seed}", input: saved) == expected
  })
}

test "check refuses any command with a # before a digit, and gives its line" (
  earlier: List<Ending>,
  pick: u8,
  hashed: Hashed,
  ending: Ending,
) {
  set_time_limit(120s)
  start = earlier.flat_map(it => concat(["loot", it.for_check().bytes()]))
  number = start.count(byte => byte == '\n') + 1
  spoiled = hashed.put_in(pick_commands([pick])[0])
  with_files(() => {
    write_file("saved", concat([start, spoiled, ending.for_check().bytes(), "flush"]))
    expect run_command("check saved") == CommandResult {
      exit_code: 2,
      stderr: "wizard: line {number}: Write the number without a #.\n",
    }
  })
}
