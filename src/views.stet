// What the player can look at. Looking writes nothing, so it can't bring on a blackout.
import codec
import ./adventure { Adventure }
import ./audit { wrong_cells }
import ./chart
import ./dungeon { Direction, Dungeon, Place, Slot, doorway }
import ./storage { Page, Storage }
import ./wizard { Casting, Wizard }
import ./wording { cell_name, numbered, record_line }

pub fn look(adventure: Adventure) -> List<Text> {
  dungeon = adventure.dungeon()
  var lines = chart.draw(dungeon) + [chart.legend]
  wizard = adventure.wizard
    else return lines + ["This is the dungeon as its pages have it, without the notebook."]

  room = dungeon.wizards_room() else panic("between orders, the wizard is in a room")
  doors = Direction.all.filter_map(direction => {
    door = try doorway(room, direction)
    "{direction.name} ({if dungeon.cell(door.near_side()) == 1 { "open" } else { "shut" }})"
  })

  goblins = Int(dungeon.at(room, :goblins)).with_noun("goblin")
  lines.push("You're at the {room.name}. {room.sight}")
  lines.push("Here: {dungeon.at(room, :gold)} gold, {goblins}. Doors: {doors.join(", ")}.")
  lines.push("Your purse holds {dungeon.at(:purse, :gold)} gold.")
  if not wizard.castings.is_empty() {
    lines.push("The air shimmers with {wizard.castings.size.with_noun("unfinished spell")}.")
  }

  lines
}

pub fn ruin(found: Dungeon, promised: Dungeon) -> List<Text> {
  ["The dungeon is RUINED."] + wrong_cells(found, promised).map(cell => {
    "  {cell_name(cell)} is {found.cell(cell)} and should be {promised.cell(cell)}"
  })
}

// Shows the last `count` whole records, and whatever comes after them.
pub fn notebook(adventure: Adventure, count: Size) -> List<Text> {
  storage = adventure.storage
  whole_count = storage.whole_record_count()
  first = max(whole_count - count, 0) + 1
  var lines = List<Text>()
  lines.push("The notebook has {whole_count.with_noun("whole record")} in storage.")
  for lsn in first..=whole_count {
    record = storage.read_record(lsn) else panic("only the last record can be torn")
    lines.push("{record_line(record)}{if lsn == storage.bookmark { "   <- bookmark" } else { "" }}")
  }

  if storage.torn_size() > 0 {
    scrawl = codec.hex(storage.ending.last_items(storage.torn_size()))
    lines.extend(["It ends in a half-written scrawl:", numbered(whole_count + 1, scrawl)])
  }

  if adventure.wizard is some(wizard) and not wizard.mind.notebook.drafts.is_empty() {
    lines.push("These are only drafts in your head, and a blackout would lose them:")
    for draft in wizard.mind.notebook.drafts { lines.push(record_line(draft)) }
  }

  lines
}

pub fn memory(wizard: Wizard) -> List<Text> {
  cache = wizard.mind.cache
  var lines: List<Text> = ["You remember {cache.frames.size} of at most {cache.capacity} pages."]
  for frame in cache.frames.sorted_by(it => Int(it.place)) {
    state = if frame.dirty_since is some(lsn) { "dirty since #{lsn}" } else { "clean" }
    lines.push("{page_line(frame.place, frame.page)} ({state})")
  }

  lines
}

pub fn pages(storage: Storage) -> List<Text> {
  var lines: List<Text> = ["Storage has these pages, each as of the last record that it took in."]
  for place in Place.all { lines.push(page_line(place, storage.page(place))) }
  lines
}

fn page_line(place: Place, page: Page) -> Text {
  slots = Slot.all.filter_map(slot => {
    value = page.slots[Int(slot)]
    if value > 0 or slot is :gold { "{slot.name}={value}" } else { none }
  })

  "  {place.name.pad_end(8)} {"#{page.lsn}".pad_start(5)}  {slots.join(" ")}"
}

pub fn spells(wizard: Wizard) -> List<Text> {
  if wizard.castings.is_empty() { return ["No spell is under way."] }
  wizard.castings.flat_map(casting => casting_lines(wizard, casting))
}

fn casting_lines(wizard: Wizard, casting: Casting) -> List<Text> {
  (name, place) = casting.spell.label()
  progress = "{casting.done} of its {casting.steps.size} steps"
  var lines: List<Text> = [
    "Spell {casting.id} ({name.name}, from the {place.name}) has taken {progress}.",
  ]

  var locked = List<Text>()
  for step in casting.steps[..casting.done] { locked.push_unique(cell_name(step.cell)) }
  if not locked.is_empty() { lines.push("  It has locked {locked.join(", ")}.") }
  if casting.carried > 0 {
    lines.push("  It's carrying {casting.carried} through the air.")
  }

  lines.push(match (casting.next_step(), wizard.blocker(casting.id)) {
    (none, _) => "  One more step will commit it."
    (some(step), none) => "  Next it needs {cell_name(step.cell)}."
    (some(step), some(holder)) =>
      "  It's waiting for spell {holder} to free {cell_name(step.cell)}."
  })

  lines
}
