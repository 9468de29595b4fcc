// The Forgetful Wizard's Notebook: a dungeon game about how databases survive crashes.
//
// It exits with 1 if a recovery went wrong, and with 2 for a bad option or script, or unreadable
// input.
import cli
import io
import system
import ./cache { Capacity }
import ./checker { Depth, Flaw, Settings, TooManyToCount }
import ./dungeon { place_count }
import ./events { Watcher }
import ./fate { Fate }
import ./game { Game }
import ./marathon { RecordCount }
import ./rehearsal
import ./rule { Rule }
import ./script { BadLine }
import ./session
import ./storage { in_peace }
import ./tally { Tally }
import ./verdict
import ./walkthrough

// A dungeon game about how databases survive crashes.
data Options { command: Command? }

type Command =
  | play(Play)                       // play the game, which is the default
  | check(script: cli.File?, Check)  // interrupt an adventure, and its recoveries, at every write
  | marathon(Marathon)               // time a recovery from a very long notebook

const usual_memory = 4

data Play {
  calm: Bool = false,               // black out only when told to
  seed: Int? = none,                // repeat the same blackouts
  memory: Capacity = usual_memory,  // how many pages the wizard can remember
  skip: Rule? = none,               // see what breaks without write-ahead, commit, redo or undo
}

data Check {
  depth: Depth = 2,                 // the most blackouts in one trial
  every_byte: Bool,                 // tear each record at every byte, and not only at three
  memory: Capacity = usual_memory,  // how many pages the wizard can remember
  skip: Rule? = none,               // see what breaks without write-ahead, commit, redo or undo
}

data Marathon {
  records: RecordCount = 1_000_000,  // how many to write
  // how many pages he can remember. With all 13, none is ever saved
  memory: Capacity = place_count,
  seed: Int = 1,  // chooses the spells
}

Options is cli.Cli { command as "COMMAND" }
Play is cli.Cli { skip as "--skip RULE" }
Check is cli.Cli { skip as "--skip RULE" }
Marathon is cli.Cli

fn main() -> u8 {
  options = read_options() catch e { return cli.report(e) }
  run(options.command else :play(Play {})) catch failure {
    match failure {
      BadLine(bad) =>
        io.report(2, "wizard: line {bad.number}: {system.unquoted_line(bad.refusal.message)}")
      TooManyToCount(_) => io.report(2, "wizard: that's too many trials to count, so lower --depth")
      io.Error(e) => io.report(2, "wizard: {e}")
    }
  }
}

fn read_options() -> Options {
  options = cli.read<Options>("wizard", reject_repeats: true)

  // That only rejects an option with a value, so a flag could still be there twice.
  var flags = Set<Text>()
  for word in Env.args() {
    if word == "--" { break }
    if word.starts_with("--") and not flags.add(word) {
      fail cli.invalid("wizard", "{system.unquoted_line(word)} was given twice")
    }
  }

  options
}

fn run(command: Command) -> u8 {
  match command {
    :play(options) => run_game(options)
    :check(file, options) => run_check(file, options)
    :marathon(options) => run_marathon(options)
  }
}

fn run_game(options: Play) -> u8 {
  fate = if options.calm { none } else { Fate.new(options.seed else Random.below(1 << 32)) }
  var game = Game.new(options.memory, fate, options.skip)
  session.play(edit game)
  if game.is_ruined { 1 } else { 0 }
}

fn run_check(file: cli.File?, options: Check) -> u8 {
  text: List<u8> = if file is some(named) { io.read(named.path()) } else { script.heist }
  lines = script.parse(text)
  settings = Settings {
    capacity: options.memory,
    depth: options.depth,
    every_byte: options.every_byte,
    skipped: options.skip,
  }

  report = checker.check(lines, settings, rehearsal.recover) catch Flaw(flaw) {
    print_lines(verdict.failed(flaw))
    if options.skip is some(rule) {
      game = "wizard play --calm --memory {options.memory} --skip {rule}"
      Console.print("\nTo watch it, type these into: {game}")
      print_lines(walkthrough.commands(text, flaw.strikes, options.memory, rule))
    }

    return 1
  }

  print_lines(verdict.passed(lines.size, report))
  if options.skip is some(rule) { Console.print("Skipping {rule} did no harm this time.") }
  0
}

fn run_marathon(options: Marathon) -> u8 {
  var (adventure, promised) = marathon.run(options.records, options.memory, options.seed)
  records = adventure.storage.record_count().with_commas()
  Console.print("The wizard wrote {records} records with no checkpoint, and blacked out.\n")

  var tally = Tally {}
  start = Clock.monotonic()
  with Watcher = edit tally { in_peace(() => adventure.wake()) }
  elapsed = Clock.monotonic() - start

  is_right = adventure.dungeon() == promised
  print_lines(verdict.recovered(tally, elapsed, is_right))
  if is_right { 0 } else { 1 }
}

fn print_lines(lines: [Text]) {
  for line in lines { Console.print(line) }
}
