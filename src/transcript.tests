// What tests can type into a game, and how they read its answers.
import ./command

const vocabulary: List<Text> = [
  "n", "e", "s", "w", "loot", "drop 0", "drop 4294967295", "open s", "shut e", "shoo n",
  "begin loot", "begin drop 3", "begin shut e", "step", "step 2", "finish", "cancel", "flush",
  "checkpoint", "look", "notebook all", "notebook 0", "memory", "storage", "spells", "blackout",
  "doom 1", "doom 3 smudged", "wake", "quiet", "help", "xyzzy", "flush gate", "flush hall",
  "flush purse",
]

pub fn pick_commands(picks: [u8]) -> List<Text> {
  picks.map(pick => vocabulary[Int(pick) % vocabulary.size])
}

pub fn is_order(typed: Str) -> Bool {
  (command.parse(typed) catch _ { return false }) is :order(_)
}

// Judges a line of an order or a recovery by its words, wherever it begins. The story is told in
// sentences, while the machinery begins with a record's number or in lower case.
pub fn reads_as_machinery(line: Str) -> Bool {
  line.trim().bytes is ['a'..='z', ..] | ['#', '0'..='9', ..]
}

const transcripts = embed "transcripts/"

// What the program has to print, from transcripts/NAME.txt. A test first names the lines that it's
// about, and then compares the rest with this.
pub fn recorded(name: Str) -> Text {
  file = transcripts.first_where(it => it.0 == "{name}.txt") else panic("no transcript is {name}")
  file.1.utf8() else panic("a transcript is text")
}
