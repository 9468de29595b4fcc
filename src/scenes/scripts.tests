// How the game and `check` read their lines, and how the game echoes them.
import server/scenarios { CommandResult, run_command, write_file }
import ../main { answers, with_files }
import ../transcript { recorded }
import ./untidy { Typed }

with scenarios

test "check and play find the same orders in a file, however it was typed and saved" (
  typed: List<Typed>,
  is_marked: Bool,
  last_is_ended: Bool,
) {
  set_time_limit(120s)
  var plain = "", saved = concat([if is_marked { "\u{feff}" } else { "" }]), input = copy saved
  for index, Typed { order, is_shouted, is_padded, ending } in typed {
    words = ["loot", "drop 1", "begin loot", "flush"][order % 4]
    plain.add("{words}\n")
    padding = if is_padded { " \t" } else { "" }
    command = "{padding}{if is_shouted { words.upper_ascii() } else { words }}{padding}"
    saved.extend(command)
    input.extend(command)
    if index == typed.size - 1 and not last_is_ended { break }
    saved.extend(ending.for_check().bytes())
    input.extend(ending.bytes())
  }

  with_files(() => {
    write_file("plain", plain)
    write_file("saved", saved)
    checked = run_command("check --depth 1 saved")
    expect checked.exit_code == 0 and checked == run_command("check --depth 1 plain")
    expect run_command("play --calm", input: input) == run_command("play --calm", input: plain)
  })
}

test "check reads a script that begins with a byte-order mark" {
  with_files(() => {
    write_file("marked", "\u{feff}checkpoint\r\n")
    expect run_command("check marked") == run_command("check short")
  })
}

test "check refuses an adventure whose lines end in a bare carriage return" {
  (text, number) = each(
    ("# mine\rloot\reast\r", 1),
    ("loot # first\rloot\reast\r", 1),
    ("loot # fine\r\ncancel #2 # first\rwest\n", 2),
  )
  with_files(() => {
    write_file("a.txt", text)
    stderr = "wizard: line {number}: End each line with a line feed.\n"
    expect run_command("check a.txt") == CommandResult { exit_code: 2, stderr }
  })
}

test "check allows a carriage return between words, or with only blanks after it" {
  with_files(() => {
    write_file("a.txt", "# Windows\r\ndrop\r0 # nothing\r \t\r\n# the end\r")
    result = run_command("check a.txt")
    expect result.stdout.contains("The adventure has 1 order and")
    expect result == CommandResult { exit_code: 0, stdout: recorded("check_returns") }
  })
}

// What an adventure's line can be made of.
table Piece    | text: Str {
  order        | ";flush;"
  hash         | "#"
  digit        | "2"
  space        | " "
  tab          | "\t"
  form_feed    | "\u{c}"
  vertical_tab | "\u{b}"
  bare_return  | "\r"
  hash_return  | " #\r"
}

// Reads a piece at a time, as the rule in README.md has it.
fn hides_something(pieces: [Piece]) -> Bool {
  var is_comment = false, has_returned = false
  for index, piece in pieces {
    if has_returned and piece is not :space | :tab | :form_feed | :bare_return { return true }
    if piece is :hash_return or (piece is :hash and pieces.get(index + 1) != :digit) {
      is_comment = true
    }

    if is_comment and piece is :bare_return | :hash_return { has_returned = true }
  }

  false
}

test "check asks for a line feed on just the lines that hide something, before any other refusal" (
  earlier: List<Bool>,
  pieces: List<Piece>,
  is_ended: Bool,
) {
  set_time_limit(120s)
  start = earlier.map(is_windows => if is_windows { "# fine\r\n" } else { "flush\r\r\n" }).join("")
  line = pieces.map(piece => piece.text).join("")
  stderr = "wizard: line {earlier.size + 1}: End each line with a line feed.\n"
  with_files(() => {
    write_file("saved", "{start}{line}{if is_ended { "\nflush" } else { "" }}")
    result = run_command("check saved --depth 1")
    expect (result == CommandResult { exit_code: 2, stderr }) == hides_something(pieces)
  })
}

test "in the game, a comment runs on past a carriage return" {
  with_files(() => {
    expect answers("flush # mine\rloot\reast\r") == "\n> flush\nDone.\n"
  })
}

test "the echo has one space for each tab, form feed or carriage return between words" {
  gap = each("\t", "\u{c}", "\r", "\t\t", "\r \u{c}\t")
  with_files(() => {
    expect answers("{gap}flush{gap}gate{gap}\n") == "\n> flush{" ".repeat(gap.size)}gate\nDone.\n"
  })
}

test "the echo marks any other control character" {
  control = each("\u{0}", "\u{8}", "\u{b}", "\u{1b}", "\u{7f}", "\u{85}")
  with_files(() => {
    expect answers("flush\t{control}gate\n").starts_with("\n> flush \u{fffd}gate\nWhich page?")
  })
}
