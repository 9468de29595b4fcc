// How a line is written, in the game or in an adventure: commands that are separated by semicolons,
// and a comment after a # that isn't directly before a digit.
import printf
import ./orders { Refusal }

// Splits a line of a script, or one that the player typed, into commands in lower case.
pub fn commands(line: [u8]) -> List<Text> {
  text = line[..comment_start(line)].utf8_lossy().lower_ascii()
  text.split(';').filter(command => not command.is_blank()).map(command => "{command}")
}

// Returns the line's size if it has no comment.
pub fn comment_start(line: [u8]) -> Size {
  claim result <= line.size
  claim every at in 0..result { line[at] != '#' or begins_with_hashed_number(line[at..]) }

  for at, byte in line {
    if byte == '#' and not begins_with_hashed_number(line[at..]) { return at }
  }

  line.size
}

// The game prints "#2" for a record, so it's taken neither for a comment nor for spell 2. Call this
// before reading a command, since it comes before any other refusal.
pub fn refuse_hashed_number(command: [u8]) {
  for at in 0..command.size {
    if begins_with_hashed_number(command[at..]) { fail Refusal.hashed_number }
  }
}

fn begins_with_hashed_number(text: [u8]) -> Bool { text is ['#', '0'..='9', ..] }

// Makes a command safe to show. Whatever parts its words becomes spaces, so it can be typed again.
pub fn echo(command: Str) -> Text {
  spaced = command.trim().replace("\t", " ").replace("\u{c}", " ").replace("\r", " ")
  printf.replace_control_chars(spaced)
}

// Only an ASCII digit counts, and only directly after the first #.
test "any other # begins a comment" {
  expect commands("cancel#{each("", " 2", "#2", "-2", "/", ":", "\u{663}")}; loot") == ["cancel"]
}

expect commands("step #0; step #9#; loot") == ["step #0", " step #9"]
