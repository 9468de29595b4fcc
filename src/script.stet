// A written adventure: orders, one to a line or separated by semicolons, and comments after a #.
import ./orders { Order, Refusal }

pub const heist: [u8] = embed "../adventures/heist.txt"

const sequel_text: [u8] = embed "../adventures/sequel.txt"

pub const sequel: List<Line> = parse(sequel_text) catch _ { panic("the sequel is a valid script") }

// Some editors begin a file with this. The game's reader of standard input drops it too.
const byte_order_mark = "\u{feff}"

pub data Line { number: Int, order: Order }
pub data BadLine { number: Int, refusal: Refusal }

// Splits a line of a script, or one that the player typed, into commands in lower case.
pub fn commands(line: [u8]) -> List<Text> {
  text = line.cut('#').0.utf8_lossy().lower_ascii()
  text.split(';').filter(command => not command.is_blank()).map(command => "{command}")
}

pub fn parse(script: [u8]) -> List<Line> {
  var lines = List<Line>()
  for index, text in (script.strip_prefix(byte_order_mark) else script).lines() {
    number = index + 1
    for command in commands(text) {
      order = orders.parse(command.words().list()) catch refusal {
        fail BadLine { number, refusal }
      }

      lines.push(Line { number, order })
    }
  }

  lines
}

expect parse("# A comment; flush\n\nFlush ;; N # go\r\n")
  == [Line { number: 3, order: :flush }, Line { number: 3, order: :go(:north) }]

expect parse("loot\nopen\n") fails BadLine { number: 2, refusal: :no_direction }
