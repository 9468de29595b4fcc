// A line that the game shows, and the voice that it's in.

pub type Voice =
  | story      // What happens in the dungeon, and whatever the player asks to see.
  | machinery  // The records, reads and writes behind a spell or a recovery.
  | alarm      // A blackout.

pub data Passage { voice: Voice, text: Text }

pub fn story(lines: [Text]) -> List<Passage> { lines.map(text => Passage { voice: :story, text }) }
