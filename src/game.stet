// The game: it takes a command, and returns the lines to show.
import ./adventure { Adventure }
import ./cache { Capacity }
import ./command { BadDoom, Command }
import ./dungeon { Cell }
import ./events { Watcher }
import ./fate { Fate }
import ./model { Witness }
import ./narrator { Narrator }
import ./orders { Order, Refusal }
import ./passage { Passage, story }
import ./rule { Rule }
import ./storage { Blackout }
import ./views
import ./wizard { has_committed }
import ./wording { blackout_moment }

const goal = 120

const introduction = """
  THE FORGETFUL WIZARD'S NOTEBOOK

  You are a great wizard, apart from one thing: at any moment you may black out,
  and forget everything. So you note each change in your notebook before it's
  made for good. When you wake, the notebook is how you put the dungeon right.

  Carry {goal} gold back to the gate. Type "help" for the commands, or try "loot".
  """

const out_cold = "You're out cold. Type \"wake\", or first \"look\" at what's in \"storage\"."

pub type Game {
  adventure: Adventure,
  fate: Fate?,                       // Without one, he only blacks out when the player says so.
  witness: Witness = Witness.new(),  // It only listens in a lesson, to judge each recovery.
  blackout_count: Int = 0,
  is_quiet: Bool = false,
  pub readonly is_over: Bool = false,
  pub readonly is_ruined: Bool = false,
}
  // Outside a lesson, the claims about the wizard and his recovery apply, whatever the player
  // types.
  claim @is_lesson() or (@adventure.is_sound() and not @is_ruined)

pub fn Game.new(capacity: Capacity, fate: Fate? = none, skipped: Rule? = none) -> Game {
  claim result.is_lesson() == (skipped is not none)

  Game { adventure: Adventure.new(capacity, skipped), fate }
}

// A lesson is a game in which the wizard skips a rule.
fn Game.is_lesson(self) -> Bool { @adventure.storage.skipped is not none }

pub fn Game.is_awake(self) -> Bool { @adventure.wizard is not none }

pub fn Game.opening(self) -> List<Passage> {
  var lines = lines_of(introduction) + [""] + views.look(@adventure)
  if @adventure.storage.skipped is some(rule) {
    lines.push("This is a lesson, and can't be won: you skip {rule}.")
  }

  story(lines)
}

// `is_paced` says that the lines answer a `wake`, which is worth watching a line at a time.
pub data Reply { lines: List<Passage>, is_paced: Bool = false }

pub fn Game.respond(edit self, text: Str) -> Reply {
  // Whatever the player types, the promised dungeon stays as it was unless a spell commits.
  claim if not @is_lesson() {
    @adventure.storage.promised() == old @adventure.storage.promised() or has_committed()
  }

  // Nothing that the player types can turn a game into a lesson, or change the rule that's skipped.
  claim @adventure.storage.skipped == old @adventure.storage.skipped

  // A ruined game stays just as it is, for the player to study.
  claim if old @is_ruined { @is_ruined and identical(@adventure, old @adventure) }

  parsed = command.parse(text) catch failure {
    lines = story(match failure {
      Refusal(:unknown) => ["{Refusal.unknown.message} Try \"help\"."]
      Refusal(refusal) => [refusal.message]
      BadDoom(_) => ["Say which write, from 1, as in \"doom 3\" or \"doom 3 smudged\"."]
    })

    return Reply { lines }
  }

  is_paced = parsed is :wake
  if @is_ruined and parsed is not :notebook(_) | :storage | :memory | :help | :quit {
    return Reply { lines: story(["It's too late for that."]), is_paced }
  }

  var lines = @carry_out(parsed)
  if not @is_lesson() and @has_won() {
    @is_over = true
    blackouts = @blackout_count.with_noun("blackout")
    ending = "You step into the daylight, rich. After {blackouts}, not a coin was lost."
    lines.append(story(["", ending]))
  }

  Reply { lines, is_paced }
}

fn Game.carry_out(edit self, parsed: Command) -> List<Passage> {
  // Only an order can change what's promised. Blacking out, waking and looking can't.
  claim if not @is_lesson() {
    @adventure.storage.promised() == old @adventure.storage.promised()
      or (parsed is :order(_) and has_committed())
  }

  is_awake = @is_awake()
  story(match parsed {
    :order(order) => if is_awake { return @obey(order) } else { [out_cold] }
    :look => views.look(@adventure)
    :notebook(count) => views.notebook(@adventure, count else @adventure.storage.record_count())
    :memory => if @adventure.wizard is some(wizard) { views.memory(wizard) } else { [out_cold] }
    :spells => if @adventure.wizard is some(wizard) { views.spells(wizard) } else { [out_cold] }
    :storage => views.pages(@adventure.storage)
    :blackout => {
      if not is_awake { return story([out_cold]) }
      @adventure.black_out()
      return @note_blackout("on purpose")
    }
    :doom(fuse) => {
      @adventure.storage.fuse = fuse
      ["Your head swims. You have {fuse.writes_left.with_noun("good write")} left in you."]
    }
    :wake => if is_awake { ["You're awake already."] } else { return @wake() }
    :quiet | :verbose => {
      @is_quiet = parsed is :quiet
      ["Spells' records and writes will be {if @is_quiet { "hidden" } else { "shown" }}."]
    }
    :help => lines_of(command.help)
    :quit => {
      @is_over = true
      ["You close the notebook."]
    }
  })
}

fn Game.obey(edit self, order: Order) -> List<Passage> {
  claim if not @is_lesson() {
    @adventure.storage.promised() == old @adventure.storage.promised() or has_committed()
  }

  room_before = @adventure.dungeon().wizards_room()
  var lines = @narrate(:obey(order))
  if @is_quiet { lines.retain(line => line.voice is not :machinery) }
  if not @is_awake() { return lines }
  if @adventure.dungeon().wizards_room() != room_before {
    lines.append(story(views.look(@adventure)))
  }

  if lines.is_empty() { story(["Done."]) } else { lines }
}

fn Game.wake(edit self) -> List<Passage> {
  claim if not @is_lesson() {
    @adventure.storage.promised() == old @adventure.storage.promised()
  }

  // If he's awake at the end, the player has every committed spell, and no trace of any other.
  claim if not @is_lesson() {
    @adventure.wizard is none or @adventure.dungeon() == old @adventure.storage.promised()
  }

  // A lesson is ruined just when he wakes to a dungeon that isn't the model's.
  claim if @is_lesson() and not old @is_ruined {
    @is_ruined == (@is_awake() and @adventure.dungeon() != old @witness.promised)
  }

  lines = story(["You wake on a cold floor, with no idea how you got there. There's a notebook."])
    + @narrate(:wake)
  if not @is_awake() { return lines }
  if @is_lesson() and @adventure.dungeon() != @witness.promised {
    @is_ruined = true
    return lines + story(views.ruin(@adventure.dungeon(), @witness.promised))
  }

  lines + story(["It all comes back to you."] + views.look(@adventure))
}

// The two things that write to storage, and so can end in a blackout.
type Deed = obey(Order) | wake

// Has the wizard do a deed, and tells of it as far as any blackout. If none is waiting, fate first
// chooses the next.
inline fn Game.narrate(edit self, deed: Deed) -> List<Passage> {
  if @adventure.storage.fuse is none and edit @fate is some(fate) {
    @adventure.storage.fuse = match deed {
      :obey(_) => fate.fuse_for_spells()
      :wake => fate.fuse_for_recovery()
    }
  }

  var narrator = Narrator.new(@adventure.storage.skipped), blackout: Blackout? = none
  with Watcher = edit narrator {
    match deed {
      :obey(order) => @adventure.obey(order)
      :wake => @adventure.wake()
    }
  } catch failure {
    match failure {
      Refusal(refusal) => return story([refusal.message])
      Blackout(struck) => blackout = struck
    }
  }

  if @is_lesson() and deed is :obey(_) {
    for spell in narrator.commits() { @witness.hear(spell) }
  }

  lines = narrator.lines()
  if blackout is some(struck) { lines + @note_blackout(blackout_moment(struck)) } else { lines }
}

fn Game.note_blackout(edit self, moment: Str) -> List<Passage> {
  @blackout_count += 1
  [Passage { voice: :alarm, text: "*** You BLACK OUT, {moment}. ***" }] + story([out_cold])
}

// Gold that an unfinished spell has put in the purse doesn't count, since it could still be undone.
fn Game.has_won(self) -> Bool {
  wizard = @adventure.wizard else return false
  dungeon = @adventure.dungeon()
  wizard.holder(Cell { place: :purse, slot: :gold }) is none
    and dungeon.wizards_room() == :gate
    and dungeon.at(:purse, :gold) >= goal
}

fn lines_of(text: Str) -> List<Text> { text.lines().map(line => "{line}") }
