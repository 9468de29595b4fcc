// These tests run the real main on a simulated machine.
import server/scenarios { CommandResult, run_command }

fn with_files(scene: fn()) {
  files = [("short", "checkpoint\n"), ("typo", "loot\nlot\n"), ("wall", "# Oops.\nnorth\n")]
  scenarios.run(main, autostart: false, files: files.map(x => (x.0, x.1.bytes)), scene)
}

test "check counts the trials of a script that it's given" with scenarios {
  with_files(() => {
    result = run_command("check short")
    expect result.exit_code == 0
    expect result.stdout.starts_with("The adventure has 1 order and makes 3 writes.\n")
    expect result.stdout.contains(" 268  trials with 2 blackouts\n")
    expect result.stdout.contains("All 284 trials kept")
  })
}

test "a bad script or option exits with 2" with scenarios {
  with_files(() => {
    expect run_command("check wall")
      == CommandResult { exit_code: 2, stderr: "wizard: line 2: There's only a wall that way.\n" }
    for arguments in ["check typo", "check missing", "check --depth 0", "check --memory 14"] {
      result = run_command(arguments)
      expect result.exit_code == 2 and result.stdout == ""
    }
  })
}
