// Connects a game to standard input and output.
import clock { Timer }
import io
import terminal
import ./game { Game }
import ./passage { Passage }
import ./typing

// On a terminal, recovery's lines appear one at a time, so that the player can watch it.
const recovery_pace = 60ms

// If that would take longer than this, the lines share it.
const longest_recovery = 3s

pub fn play(edit game: Game) {
  is_typed = Terminal.is_terminal(:input)
  show(game.opening(), is_paced: false)

  var input = io.stdin()
  loop {
    if is_typed { io.write_stdout("\n> ") }
    line = input.read_line() else {
      if is_typed { Console.print("") }  // Leaves the shell's prompt on a line of its own.
      return
    }

    for command in typing.commands(line) {
      // Commands from a file are echoed, so that the output reads like a game.
      if not is_typed { Console.print("\n> {typing.echo(command)}") }

      reply = game.respond(command)
      show(reply.lines, reply.is_paced)
      if game.is_over { return }
    }
  }
}

fn show(lines: [Passage], is_paced: Bool) {
  has_styles = terminal.palette(:output) is not :plain
  has_pauses = is_paced and Terminal.is_terminal(:output)
  var paused = 0s
  for index, line in lines {
    Console.print(if has_styles { styled(line) } else { line.text })

    // Every sleep runs a little late, which over many lines would add up to seconds. So each pause
    // is only for what's still due.
    if has_pauses { paused += pause(pauses_due(index + 1, lines.size) - paused) }
  }
}

// What the pauses should add up to, once this many of a recovery's lines have been shown.
fn pauses_due(shown: Size, line_count: Size) -> Duration {
  require 1 <= shown <= line_count
  claim result <= 3s
  claim if line_count <= 50 { result == 60ms * shown }

  min(recovery_pace * shown, longest_recovery * shown / line_count)
}

// Returns how long the pause really took.
fn pause(time: Duration) -> Duration {
  if time <= 0s { return 0s }
  start = Clock.monotonic()
  _ = Timer.sleep(time)
  Clock.monotonic() - start
}

// Dims the machinery, and makes a blackout bold.
fn styled(line: Passage) -> Text {
  match line.voice {
    :story => line.text
    :machinery => "\u{1b}[2m{line.text}\u{1b}[0m"
    :alarm => "\u{1b}[1m{line.text}\u{1b}[0m"
  }
}
