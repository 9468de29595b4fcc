// The command line.
import server/scenarios { CommandResult, run_command, write_file }
import ../main { with_files }
import ../rule { Rule }

with scenarios

test "a bad script or option exits with 2" {
  with_files(() => {
    expect run_command("check wall")
      == CommandResult { exit_code: 2, stderr: "wizard: line 2: There's only a wall that way.\n" }
    for arguments in ["check typo", "check missing", "check --depth 0", "check --memory 14"] {
      result = run_command(arguments)
      expect result.exit_code == 2 and result.stdout == ""
    }
  })
}

test "a marathon of no records is refused" {
  with_files(() => {
    result = run_command("marathon --records 0")
    expect result.exit_code == 2 and result.stdout == "" and result.stderr.contains("--records")
  })
}

test "--skip names its four rules in the help, and when it refuses any other" {
  with_files(() => {
    for command in ["play", "check"] {
      help = run_command("{command} --help").stdout
      expect help.contains("--skip RULE") and Rule.all.all(rule => help.contains("{rule}"))
      for other in ["locks", "write_ahead", "UNDO", "re", ""] {
        expect run_command("{command} --skip={other}") == CommandResult {
          exit_code: 2,
          stderr: "wizard: --skip has to be one of write-ahead, commit, redo, undo (see --help)\n",
        }
      }
    }

    expect run_command("marathon --skip undo").exit_code == 2
  })
}

test "any option that's given twice is refused by name, even with the same value" {
  (command, name, first, second) = each(
    ("play --calm", "--skip", " commit", " undo"),
    ("play", "--calm", "", ""),
    ("play", "--seed", " 1", "=1"),
    ("play", "--memory", "=4", " 5"),
    ("check short", "--depth", " 1", " 1"),
    ("check short", "--every-byte", "", ""),
    ("check short", "--memory", " 4", " 5"),
    ("check short", "--skip", "=undo", "=undo"),
    ("marathon", "--records", " 5", " 6"),
    ("marathon --records 5", "--memory", " 13", " 1"),
    ("marathon --records 5", "--seed", " -1", " 1"),
  )
  with_files(() => {
    expect run_command("{command} {name}{first} {name}{second}", input: "")
      == CommandResult { exit_code: 2, stderr: "wizard: {name} was given twice (see --help)\n" }
  })
}

test "an adventure's name isn't taken for a repeated option" {
  with_files(() => {
    for name in ["check", "--every-byte"] {
      write_file(name, "checkpoint\n")
      expect run_command("check --depth 1 --every-byte -- {name}").exit_code == 0
    }

    expect run_command("check check --depth 1 --memory 1").exit_code == 0
  })
}
