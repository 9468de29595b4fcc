// What the tests in scenes/ share. They run the real main on a simulated machine.
import server/scenarios { run_command }

pub fn with_files(scene: fn()) {
  files = [("short", "checkpoint\n"), ("typo", "loot\nlot\n"), ("wall", "# Oops.\nnorth\n")]
  scenarios.run(main, autostart: false, files: files.map(x => (x.0, x.1.bytes)), scene)
}

// Returns what a game prints after its opening. With a rule to `skip`, the opening has to be the
// usual one and a line that names the rule.
pub fn answers(input: Str, options: Str = "--calm", skip: Str? = none, exit_code: Int = 0) -> Text {
  var arguments = "play {options}"
  var opening = run_command(arguments, input: "").stdout
  if skip is some(rule) {
    arguments.add(" --skip {rule}")
    opening.add("This is a lesson, and can't be won: you skip {rule}.\n")
  }

  result = run_command(arguments, input: input)
  expect result.exit_code == exit_code and result.stdout.starts_with(opening)
  result.stdout[opening.size..]
}
