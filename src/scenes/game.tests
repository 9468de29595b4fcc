// Whole games, with no rule skipped.
import server/scenarios { CommandResult, run_command }
import ../main { answers, with_files }
import ../transcript { recorded }

with scenarios

test "with no command it plays, echoing input that's piped, until that ends or quits" {
  with_files(() => {
    result = run_command("", input: "QUIET; loot  # Mine!\nquit\nlook\n")
    expect result.exit_code == 0 and result.stdout.starts_with("THE FORGETFUL WIZARD'S NOTEBOOK\n")
    expect result.stdout.ends_with(
      "> loot\nThe gate's gold flies into your purse. Spell 1 is committed.\n\n"
        + "> quit\nYou close the notebook.\n"
    )
    expect run_command("play", input: "").exit_code == 0
  })
}

test "a game opens with its story, and a look at the gate" {
  with_files(() => {
    expect run_command("play --calm", input: "") == CommandResult { stdout: recorded("opening") }
  })
}

test "help lists the commands, and each kind of mistake gets its own answer" {
  with_files(() => {
    shown = answers("help; xyzzy; doom 0; go up; north; step; drop; wake\n")
    expect shown.contains("> help\nMoving ")
    expect shown.contains("> north\nThere's only a wall that way.\n")
    expect shown == recorded("help_and_refusals")
  })
}

test "finishing two spells that wait for each other fizzles one, and commits the other" {
  with_files(() => {
    shown = answers("quiet; loot; e; begin loot; begin drop 1; step; step\nfinish; spells\n")
    expect shown.contains("Spell 3 fizzles: it and another spell are waiting for each other")
    expect shown.contains("Spell 4 is committed.")
    expect shown == recorded("deadlock")
  })
}

test "goblins guard gold until they're shooed, and take half of it along" {
  with_files(() => {
    shown = answers("quiet; e; s; loot; shoo north; loot; look\n")
    expect shown.contains("Spell 3 fizzles: goblins are in the way.")
    expect shown.ends_with("Your purse holds 4 gold.\n")
    expect shown == recorded("goblins")
  })
}

test "the notebook shows every draft, and a second recovery carries on from the first" {
  input = """
    begin loot; step; step; step; step; notebook 0; flush #gate
    blackout; doom 2 smudged; wake
    notebook 2; wake
    """
  with_files(() => {
    shown = answers(input)
    expect shown.contains("0 whole records in storage.\nThese are only drafts")
    expect shown.contains("\n> flush\n")
    expect shown.contains("#3 was undone before the blackout, so spell 1 skips to #2")
    expect shown == recorded("interrupted_recovery")
  })
}

test "a seed repeats the blackouts, and a calm game has none" {
  with_files(() => {
    input = "e; w; ".repeat(10)
    stormy = run_command("play --seed 3", input: input)
    expect stormy.stdout.contains("BLACK OUT")
      and run_command("play --seed 3", input: input) == stormy
    expect not run_command("play --calm", input: input).stdout.contains("BLACK OUT")
  })
}

test "seed 16 blacks out as early as fate may, and seed 36 as late" {
  with_files(() => {
    expect answers("quiet\n" + "drop 0\n".repeat(16), "--seed 16")
      .contains("*** You BLACK OUT, while writing record #31, smudging 3 of its 32 bytes. ***")
    expect answers("quiet\n" + "drop 0\n".repeat(38), "--seed 36")
      .contains("*** You BLACK OUT, while writing record #76, after 22 of its 32 bytes. ***")
  })
}
