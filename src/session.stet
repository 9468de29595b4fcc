// Connects a game to standard input and output.
import io
import printf
import tasks
import terminal
import ./game { Game }
import ./passage { Passage }
import ./script

// On a terminal, recovery's lines appear one at a time, so that the player can watch it.
const recovery_pace = 60ms

pub fn play(edit game: Game) {
  is_typed = Terminal.is_terminal(:input)
  show(game.opening(), is_paced: false)

  var input = io.stdin()
  loop {
    if is_typed { io.write_stdout("\n> ") }
    line = input.read_line() else {
      if is_typed { Console.print("") }  // Leaves the shell's prompt on a line of its own.
      return
    }

    for command in script.commands(line) {
      // Commands from a file are echoed, so that the output reads like a game.
      if not is_typed {
        Console.print("\n> {printf.replace_control_chars(command.trim())}")
      }

      show(game.respond(command), is_paced: command.trim() == "wake")
      if game.is_over { return }
    }
  }
}

fn show(lines: [Passage], is_paced: Bool) {
  has_styles = terminal.palette(:output) is not :plain
  for line in lines {
    Console.print(if has_styles { styled(line) } else { line.text })
    if is_paced and Terminal.is_terminal(:output) { _ = tasks.sleep(recovery_pace) }
  }
}

// Dims the machinery, and makes a blackout bold.
fn styled(line: Passage) -> Text {
  match line.voice {
    :story => line.text
    :machinery => "\u{1b}[2m{line.text}\u{1b}[0m"
    :alarm => "\u{1b}[1m{line.text}\u{1b}[0m"
  }
}
