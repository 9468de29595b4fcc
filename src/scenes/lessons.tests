// The game and `check` with a rule skipped.
import server/scenarios { CommandResult, run_command, write_file }
import ../adventure { Adventure }
import ../cache { Capacity }
import ../main { answers, with_files }
import ../rule { Rule }
import ../script
import ../transcript { pick_commands, recorded }
import ./untidy { Typed }

with scenarios

test "without write-ahead, a page's stamp can hide harm until a later wake" {
  input = """
    begin loot; step; step; step; step; cancel; flush
    blackout; wake
    loot; blackout; wake
    storage; loot
    """
  with_files(() => {
    shown = answers(input, skip: "write-ahead", exit_code: 1)
    expect shown.contains("It all comes back to you.")
    expect shown.contains("#4  passed over, as its page is stamped #5:")
    expect shown.contains("RUINED.\n  gate.gold is 5 and should be 0\n")
    expect shown == recorded("skip_write_ahead_hidden_harm")
  })
}

test "without write-ahead, redo gives the stamp of a page that it doesn't read" {
  input = "quiet; loot; east; flush gate; loot; flush hall; checkpoint\nblackout; wake; memory\n"
  with_files(() => {
    shown = answers(input, skip: "write-ahead")
    expect shown.contains("#7  passed over, as its page is stamped #11: hall.wizard")
    expect shown.contains("You remember 1 of at most 4 pages.\n  purse ")
    expect shown.ends_with(recorded("skip_write_ahead_unread_page"))
  })
}

test "without commit, a spell survives only if something else wrote its record" {
  input = """
    loot; checkpoint; blackout; wake
    east; notebook 1; blackout; wake
    notebook 3; quit
    """
  with_files(() => {
    shown = answers(input, skip: "commit", exit_code: 1)
    expect shown.contains("#3  redone: purse.gold is 5")
    expect shown.contains("RUINED.\n  gate.wizard is 1 and should be 0\n")
    expect shown == recorded("skip_commit")
  })
}

test "without redo, play goes on if the pages had every change" {
  input = """
    loot; begin drop 2; step; step; flush
    blackout; wake
    drop 1
    """
  with_files(() => {
    shown = answers(input, skip: "redo")
    expect shown.contains("REDO. You skip it.")
    expect shown.contains("Spell 3 is committed.")
    expect shown == recorded("skip_redo")
  })
}

test "without undo, a cancel still undoes, but half a walk loses the wizard" {
  input = """
    begin loot; step; step; step; cancel
    doom 7; east; wake
    look; wake; cancel #1; memory
    """
  with_files(() => {
    shown = answers(input, skip: "undo", exit_code: 1)
    expect shown.contains("#3  spell 1 compensates for #2: gate.gold back to 5")
    expect shown.contains("RUINED.\n  gate.wizard is 0 and should be 1\n")
    expect shown == recorded("skip_undo")
  })
}

test "check says so if skipping a rule did no harm, though a spell was left unfinished" {
  with_files(() => {
    write_file("a.txt", "drop 0\n")
    result = run_command("check a.txt --skip undo --depth 1")
    expect result.stdout.contains("Skipping undo did no harm this time.")
    expect result == CommandResult { exit_code: 0, stdout: recorded("check_skip_harmless") }
  })
}

test "check only blacks out at the end of an adventure that writes nothing" {
  with_files(() => {
    write_file("a.txt", "loot; drop 5\n")
    result = run_command("check a.txt --skip commit --depth 1")
    expect result.stdout.contains("Skipping commit did no harm this time.")
    expect result == CommandResult { exit_code: 0, stdout: recorded("check_skip_no_writes") }
  })
}

test "check gives the heist's commands up to the one that's struck" {
  with_files(() => {
    result = run_command("check --skip write-ahead")
    expect result.stdout.contains("doom 38 lost\nloot\n")
    expect result.stdout.contains("flush\nfinish open\nwake\n")
    expect result == CommandResult { exit_code: 1, stdout: recorded("check_skip_heist") }
  })
}

test "check gives the commands for a trial that fails in the sequel" {
  with_files(() => {
    write_file("a.txt", "loot\n")
    result = run_command("check a.txt --skip write-ahead")
    expect result.stdout.contains("at write 7 of the sequel to recovery 1")
    expect result.stdout.contains("wake\ndoom 7 lost\n")
    expect result == CommandResult { exit_code: 1, stdout: recorded("check_skip_sequel") }
  })
}

test "check gives all of an adventure that's stopped at its end, as the game echoes it" {
  with_files(() => {
    write_file("a.txt", "LOOT ; e  # nothing is written\n")
    result = run_command("check a.txt --skip commit --memory 13")
    expect result.stdout.contains("\nloot\ne\nblackout\nwake\n")
    expect result == CommandResult { exit_code: 1, stdout: recorded("check_skip_at_end") }
  })
}

// Picks orders that the wizard doesn't refuse, and types them untidily.
fn untidy_script(typed: [Typed]) -> List<u8> {
  var adventure = Adventure.new(4), saved = concat(["\u{feff}"])
  for Typed { order, is_shouted, is_padded, ending } in typed {
    words = pick_commands([order])[0]
    adventure.obey(script.parse(words)[0].order) catch _ { continue }
    padded = if is_padded { " {words.replace(" ", "\t\r\u{c} ")}\t" } else { words }
    saved.extend(if is_shouted { padded.upper_ascii() } else { padded })
    saved.extend(ending.for_check().bytes())
  }

  saved
}

test "the commands that check prints ruin the game at their last wake, with its wrong number" (
  typed: List<Typed>,
  skipped: Rule,
  memory: Capacity,
) {
  set_time_limit(120s)
  with_files(() => {
    write_file("saved", untidy_script(typed))
    checked = run_command("check saved --memory {memory} --skip {skipped}")
    (report, advice) = checked.stdout.cut_text(".\n\nTo watch it, type these into: wizard ")
    (arguments, commands) = (advice else panic("every rule does harm by the sequel")).cut('\n')
    wrong = report.cut_text("after the next recovery, ").1 else panic("it names the wrong number")

    played = run_command(arguments, input: commands else "")
    expect checked.exit_code == 1 and played.exit_code == 1
    expect not played.stdout.contains("too late")
    echoes = played.stdout.lines().filter_map(line => line.strip_prefix("> "))
    expect echoes == (commands else "").lines()
    last = played.stdout.split_text("\n> ").last() else ""
    first_wrong = wrong.replace(" was ", " is ").replace(" not ", " should be ")
    expect last.starts_with("wake\n") and last.contains("RUINED.\n  {first_wrong}\n")
  })
}
