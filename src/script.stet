// A written adventure: a file of orders, whose lines are written as they'd be typed in the game.
import ./orders { Order, Refusal }
import ./typing { commands, comment_start, echo, refuse_hashed_number }

pub const heist: [u8] = embed "../adventures/heist.txt"

pub const sequel_text: [u8] = embed "../adventures/sequel.txt"

pub const sequel: List<Line> = parse(sequel_text) catch _ { panic("the sequel is a valid script") }

// Some editors begin a file with this. The game's reader of standard input drops it too.
const byte_order_mark = "\u{feff}"

pub data Line { number: Int, order: Order }
pub data BadLine { number: Int, refusal: Refusal }

// An editor may show that text on a line of its own, where it looks like an order.
spec fn has_hidden_text(line: [u8]) -> Bool {
  any hash in 0..line.size {
    line[hash..] is ['#', ..]
      and line[hash..] is not [_, '0'..='9', ..]
      and any ending in hash..line.size {
        line[ending] == '\r' and any later in ending..line.size {
          line[later] is not ' ' | '\t' | '\u{c}' | '\r' | '\n'
        }
      }
  }
}

pub fn parse(script: [u8]) -> List<Line> {
  claim if succeeds {
    every line in unmarked(script).lines() { not has_hidden_text(line) }
  }

  var lines = List<Line>()
  for index, text in unmarked(script).lines() {
    number = index + 1
    if runs_past_return(text) { fail BadLine { number, refusal: :bare_return } }
    for command in commands(text) {
      order = parse_order(command) catch refusal { fail BadLine { number, refusal } }
      lines.push(Line { number, order })
    }
  }

  lines
}

// Whether a line's comment has anything but blanks after a carriage return.
fn runs_past_return(line: [u8]) -> Bool {
  claim result or not has_hidden_text(line)

  comment = line[comment_start(line)..]
  ending = comment.find('\r') else return false
  comment[ending..].any(byte => not byte.is_space())
}

// A valid script's orders, as the game would echo them.
pub fn typed_orders(script: [u8]) -> List<Text> {
  unmarked(script).lines().flat_map(line => commands(line)).map(command => echo(command))
}

fn unmarked(script: [u8]) -> [u8] { script.strip_prefix(byte_order_mark) else script }

fn parse_order(command: Str) -> Order {
  refuse_hashed_number(command)
  orders.parse(command.words().list())
}

expect parse("# A comment; flush\n\nFlush ;; N # go\r\n")
  == [Line { number: 3, order: :flush(none) }, Line { number: 3, order: :go(:north) }]

expect parse("loot\nopen\n") fails BadLine { number: 2, refusal: :no_direction }

expect typed_orders("\u{feff} LOOT ;; drop  1 # x\r\ngo\t\r\u{c}E") == ["loot", "drop  1", "go   e"]
