// What `check` counts, and how deep it goes.
import server/scenarios { CommandResult, run_command, write_file }
import ../main { with_files }
import ../transcript { recorded }

with scenarios

test "check counts the trials of a script that it's given" {
  with_files(() => {
    result = run_command("check short")
    expect result.exit_code == 0
    expect result.stdout.starts_with("The adventure has 1 order and makes 3 writes.\n")
    expect result.stdout.contains(" 268  trials with 2 blackouts\n")
    expect result.stdout.contains("All 284 trials kept")
    expect result.stdout.contains("So did 1,072 more, in which he played on")
  })
}

test "check counts the trials with each number of blackouts, up to its depth" {
  with_files(() => {
    write_file("a.txt", "drop 0; checkpoint\n")
    result = run_command("check a.txt --depth 4 --memory 1")
    expect result.stdout.contains(" 164,967  trials with 4 blackouts\n")
    expect result == CommandResult { exit_code: 0, stdout: recorded("check_depth_4") }
  })
}

test "a search with too many trials to count exits with 2" {
  options = each("--depth 16", "--depth 20", "--depth 10 --every-byte")
  with_files(() => {
    write_file("empty", "")
    expect run_command("check {each("short", "empty")} {options}") == CommandResult {
      exit_code: 2,
      stderr: "wizard: that's too many trials to count, so lower --depth\n",
    }
  })
}

test "with a rule skipped, no search is too deep" {
  with_files(() => {
    write_file("a.txt", "loot\n")
    result = run_command("check a.txt --skip commit --every-byte --depth 20")
    expect result.stdout.contains("A trial FAILED.")
    expect result == CommandResult { exit_code: 1, stdout: recorded("check_skip_deepest") }
  })
}
