// Everything that the player can type.
import ./orders { Order }
import ./record { record_size }
import ./storage { Fuse, Tear }
import ./typing

pub type Command =
  | order(Order)
  | look
  | notebook(count: Size?)  // None means all of it.
  | memory
  | storage
  | spells
  | blackout
  | doom(Fuse)
  | wake
  | quiet
  | verbose
  | help
  | quit

pub data BadDoom {}

const usual_notebook_count = 20

pub const help = """
  Moving     north, east, south, west (or n, e, s, w), look
  Spells     loot             take this room's gold, if no goblin guards it
             drop N           leave N gold here
             open DIR         open a door, if no goblin is here
             shut DIR         shut one, if no goblin is on either side
             shoo DIR         drive the goblins out. They snatch half the gold
  Slowly     begin SPELL      start a spell, as in "begin open south"
             step [WHICH]     take one step. WHICH is a number, a name, or all
             finish [WHICH]   take all the steps that it can
             cancel [WHICH]   undo it
  Reading    notebook [N|all] the log: its last 20 records, or N
             memory           the pages in your head
             storage          the pages that would survive a blackout
             spells           the spells under way, and their locks
  Writing    flush            write out every page that you've changed
             flush PLACE      write just one: a room, or the purse
             checkpoint       note where things stand, to shorten recovery
  Forgetting blackout         forget everything, now
             doom N [HOW]     black out at the Nth write from now. HOW is what
                              becomes of a record: cut, smudged or lost
             wake             recover. Try "doom 2" first
  Also       quiet, verbose   hide or show each spell's records and writes
             help, quit       and you can put ; between commands
  """

pub fn parse(text: Str) -> Command {
  typing.refuse_hashed_number(text)
  words = text.words().list()
  match words {
    ["look" | "l" | "map"] => :look
    ["notebook"] => :notebook(usual_notebook_count)
    ["notebook", "all"] => :notebook(none)
    ["notebook", word] if parse_size(word) is some(count) => :notebook(count)
    ["memory"] => :memory
    ["storage"] => :storage
    ["spells"] => :spells
    ["blackout"] => :blackout
    ["doom", ..] => :doom(parse_fuse(words[1..]) else fail BadDoom {})
    ["wake"] => :wake
    ["quiet"] => :quiet
    ["verbose"] => :verbose
    ["help" | "?"] => :help
    ["quit" | "exit"] => :quit
    else => :order(orders.parse(words))
  }
}

fn parse_size(word: Str) -> Size? { Size.of(try word.parse_digits(10)) }

fn parse_fuse(words: [Str]) -> Fuse? {
  tear: Tear = match words {
    [_] | [_, "cut"] => :cut(record_size / 2)
    [_, "smudged"] => :smudged(record_size / 2)
    [_, "lost"] => :nothing
    else => return none
  }

  nth = try parse_size(words[0])
  Fuse { writes_left: try Size.of(nth - 1), tear }
}

test parse {
  "notebook 5"                => :notebook(some(5))
  "notebook all"              => :notebook(none)
  "doom 1"                    => :doom(Fuse { writes_left: 0, tear: :cut(16) })
  "doom 7 lost"               => :doom(Fuse { writes_left: 6, tear: :nothing })
  "w"                         => :order(:go(:west))
  "doom"                      => fails BadDoom {}
  "doom 0"                    => fails BadDoom {}
  "doom 99999999999999999999" => fails BadDoom {}
  "notebook -1"               => fails orders.Refusal.unknown
  "doom #3"                   => fails orders.Refusal.hashed_number
  "quit #1"                   => fails orders.Refusal.hashed_number
}
