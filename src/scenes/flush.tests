// `flush PLACE`, in the game and in `check`.
import server/scenarios { CommandResult, run_command, write_file }
import ../main { answers, with_files }
import ../transcript { recorded }

with scenarios

test "flushing the oldest dirty pages lets redo begin later" {
  input = "loot; east\nFLUSH Purse; flush gate; memory\ncheckpoint; blackout; wake\n"
  with_files(() => {
    shown = answers(input)
    expect shown.contains("REDO. You repeat history from #7,")
    expect shown == recorded("flush_oldest")
  })
}

test "flushing a page is just done if it's clean or not in memory, or the game is quiet" {
  input = "loot; flush purse; flush purse; flush vault; memory\nquiet; flush gate; memory\n"
  with_files(() => {
    shown = answers(input, "--calm --memory 2")
    expect shown.contains("> flush purse\nDone.\n\n> flush vault\nDone.\n")
    expect shown.contains("> flush gate\nDone.\n")
    expect shown == recorded("flush_done")
  })
}

test "a page that's flushed keeps its turn to be pushed out" {
  input = "loot; east; flush purse\nsouth; memory\n"
  with_files(() => {
    shown = answers(input, "--calm --memory 3")
    expect shown.contains("you forget the purse page, to make room")
    expect shown == recorded("flush_keeps_turn")
  })
}

test "doom counts a flushed page as one write" {
  input = "loot; doom 2; flush purse; flush gate\nflush gate; storage; wake\n"
  with_files(() => {
    shown = answers(input)
    expect shown.contains("> flush gate\n*** You BLACK OUT, just before writing the gate page.")
    expect shown == recorded("flush_doom")
  })
}

test "flush refuses any words but one page's name" {
  input = "loot; flush attic; flush all; flush gate purse; flush #3\nflush\t\tgate; flush\n"
  with_files(() => {
    shown = answers(input)
    expect shown.contains("> flush attic\nWhich page?")
    expect shown.contains("> flush all\nWhich page?")
    expect shown.contains("> flush gate purse\nWhich page?")
    expect shown == recorded("flush_refused")
  })
}

test "it's too late to flush a page in a ruined game" {
  input = "loot; flush purse; blackout; wake\nflush gate\n"
  with_files(() => {
    shown = answers(input, skip: "redo", exit_code: 1)
    expect shown.contains("> flush gate\nIt's too late for that.\n")
    expect shown == recorded("flush_too_late")
  })
}

test "check refuses a flush that names no page, and gives its line" {
  with_files(() => {
    write_file("a.txt", "loot; flush purse\nflush east\n")
    stderr = "wizard: line 2: Which page? Say a room or the purse, as in \"flush gate\".\n"
    expect run_command("check a.txt") == CommandResult { exit_code: 2, stderr }
  })
}

test "check counts a flushed page as one write, and one that isn't in memory as none" {
  with_files(() => {
    write_file("a.txt", "loot; flush purse; flush vault\n")
    result = run_command("check a.txt --depth 1")
    expect result.stdout.contains("The adventure has 3 orders and makes 5 writes.")
    expect result == CommandResult { exit_code: 0, stdout: recorded("check_flush") }
  })
}
