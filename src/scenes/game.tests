// Whole games, with no rule skipped.
import server/scenarios { run_command }
import ../main { answers, with_files }

with scenarios

test "with no command it plays, echoing input that's piped, until that ends or quits" {
  with_files(() => {
    result = run_command("", input: "QUIET; loot  # Mine!\nquit\nlook\n")
    expect result.exit_code == 0 and result.stdout.starts_with("THE FORGETFUL WIZARD'S NOTEBOOK\n")
    expect result.stdout.ends_with(
      "> loot\nThe gate's gold flies into your purse. Spell 1 is committed.\n\n"
        + "> quit\nYou close the notebook.\n"
    )
    expect run_command("play", input: "").exit_code == 0
  })
}

test "a seed repeats the blackouts, and a calm game has none" {
  with_files(() => {
    input = "e; w; ".repeat(10)
    stormy = run_command("play --seed 3", input: input)
    expect stormy.stdout.contains("BLACK OUT")
      and run_command("play --seed 3", input: input) == stormy
    expect not run_command("play --calm", input: input).stdout.contains("BLACK OUT")
  })
}

test "seed 16 blacks out as early as fate may, and seed 36 as late" {
  with_files(() => {
    expect answers("quiet\n" + "drop 0\n".repeat(16), "--seed 16")
      .contains("*** You BLACK OUT, while writing record #31, smudging 3 of its 32 bytes. ***")
    expect answers("quiet\n" + "drop 0\n".repeat(38), "--seed 36")
      .contains("*** You BLACK OUT, while writing record #76, after 22 of its 32 bytes. ***")
  })
}
