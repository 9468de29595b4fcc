// What a player or a script can tell the wizard to do.
import ./alone { is_on_map }
import ./dungeon { Direction, Doorway, Place, doorway }
import ./events { Watcher }
import ./mind { Mind }
import ./record { SpellId, SpellName }
import ./spells { Spell }
import ./storage { Blackout, Storage, is_undisturbed }
import ./wizard { Wizard, has_committed }

pub type Order =
  | go(Direction)
  | cast(Wish)
  | begin(Wish)
  | step(Which)
  | finish(Which)
  | cancel(Which)
  | flush(only: Place?)  // None means every page.
  | checkpoint

// A spell that has yet to be aimed from the wizard's room.
pub type Wish = loot | drop(u32) | open(Direction) | shut(Direction) | shoo(Direction)

// A name picks the oldest spell under way that has it.
pub type Which = numbered(SpellId) | named(SpellName) | all

// Why an order wasn't even begun.
pub table Refusal | message: Str {
  unknown         | "That isn't something that you know how to do."
  no_direction    | "Which way? Say north, east, south or west."
  no_amount       | "How much? Say a number, as in \"drop 5\"."
  no_page         | "Which page? Say a room or the purse, as in \"flush gate\"."
  hashed_number   | "Write the number without a #."
  bare_return     | "End each line with a line feed."
  wall            | "There's only a wall that way."
  not_under_way   | "No such spell is under way."
}

pub fn parse(words: [Str]) -> Order {
  match words {
    ["flush"] => :flush(none)
    ["flush", ..] => :flush(parse_place(words[1..]))
    ["checkpoint"] => :checkpoint
    ["go", ..] => :go(parse_direction(words[1..]))
    ["begin", ..] => :begin(parse_wish(words[1..]))
    ["cast", ..] => :cast(parse_wish(words[1..]))
    ["step", ..] => :step(parse_which(words[1..]))
    ["finish", ..] => :finish(parse_which(words[1..]))
    ["cancel", ..] => :cancel(parse_which(words[1..]))
    [word] if direction_named(word) is some(direction) => :go(direction)
    else => :cast(parse_wish(words))
  }
}

fn parse_wish(words: [Str]) -> Wish {
  match words {
    ["loot"] => :loot
    ["drop", digits]
      if digits.parse_digits(10) is some(number) and u32.of(number) is some(amount) => :drop(amount)
    ["drop", ..] => fail Refusal.no_amount
    ["open", ..] => :open(parse_direction(words[1..]))
    ["shut", ..] => :shut(parse_direction(words[1..]))
    ["shoo", ..] => :shoo(parse_direction(words[1..]))
    else => fail Refusal.unknown
  }
}

fn parse_direction(words: [Str]) -> Direction {
  [word] = words else fail Refusal.no_direction
  direction_named(word) else fail Refusal.no_direction
}

fn direction_named(word: Str) -> Direction? {
  for direction in Direction.all {
    if word == direction.name or word == direction.name[..1] { return direction }
  }

  none
}

fn parse_place(words: [Str]) -> Place {
  [word] = words else fail Refusal.no_page
  Place.from_name(word) else fail Refusal.no_page
}

fn parse_which(words: [Str]) -> Which {
  match words {
    [] | ["all"] => :all
    [word] if SpellName.from_name(word) is some(name) => :named(name)
    [word] if word.parse_digits(10) is some(number) and u32.of(number) is some(id) => :numbered(id)
    else => fail Refusal.not_under_way
  }
}

// Fails with a Refusal before it has done anything, or with a Blackout at any write.
pub fn obey(edit wizard: Wizard, edit storage: Storage, order: Order) {
  spec was_sound = old wizard.is_sound(storage)
  claim if was_sound {
    storage.is_unharmed() and (fails Blackout or wizard.is_sound(storage))
  }

  claim if was_sound {
    storage.promised() == old storage.promised() or has_committed()
  }

  // The player is only told of a commit that has reached storage, unless that rule is skipped.
  claim before Watcher.see(event) {
    if event is :committed(announced, _) { Mind.commit(spell: announced) returned _ }
  }

  // A blackout ends it: nothing more is written, and the caller is told. The checker relies on
  // that.
  claim before Storage.append(_, _) { is_undisturbed() }
  claim before Storage.attempt(_, _) { is_undisturbed() }
  claim if succeeds { is_undisturbed() }

  // Flushing one page changes no other, even if he blacks out or skips a rule.
  claim if order is :flush(some(place)) {
    every other: Place {
      other == place
        or wizard.mind.cache.has_spared(storage, old wizard.mind.cache, old storage, other)
    }
  }

  // Unless he blacks out, that page is saved, and the dungeon looks just as it did.
  claim if order is :flush(some(place)) and not fails Blackout(_) {
    wizard.mind.cache.has_flushed(storage, old wizard.mind.cache, old storage, place)
      and wizard.mind.peek(storage) == old wizard.mind.peek(storage)
      and wizard.castings == old wizard.castings
  }

  match order {
    // A walk is never left under way, so every other spell is aimed from a committed position.
    :go(direction) => {
      id = wizard.begin(:walk(door(room(wizard, storage), direction)))
      if wizard.finish(edit storage, id) == :waiting { wizard.cancel(edit storage, id, :blocked) }
    }
    :cast(wish) => {
      id = wizard.begin(wish.aim(room(wizard, storage)))
      _ = wizard.finish(edit storage, id)
    }
    :begin(wish) => _ = wizard.begin(wish.aim(room(wizard, storage)))
    :step(which) => for id in which.pick(wizard) { _ = wizard.advance(edit storage, id) }
    :finish(which) => loop {
      // Every round ends a spell, since each chain of waits leads to a free one or a deadlock.
      for id in which.pick(wizard) { _ = wizard.finish(edit storage, id) }

      if which is not :all or wizard.castings.is_empty() { break }
    }
    :cancel(which) => for id in which.pick(wizard) {
      invariant if was_sound { wizard.is_sound(storage) }

      wizard.cancel(edit storage, id, :canceled)
    }
    :flush(only) => wizard.flush(edit storage, only)
    :checkpoint => wizard.checkpoint(edit storage)
  }
}

fn room(wizard: Wizard, storage: Storage) -> Place {
  wizard.mind.peek(storage).wizards_room() else panic("between orders, the wizard is in a room")
}

fn door(from: Place, direction: Direction) -> Doorway {
  doorway(from, direction) else fail Refusal.wall
}

pub fn Wish.aim(self, from: Place) -> Spell {
  claim if succeeds { is_on_map(result) }

  match self {
    :loot => :loot(from)
    :drop(amount) => :drop(from, amount)
    :open(direction) => :open(door(from, direction))
    :shut(direction) => :shut(door(from, direction))
    :shoo(direction) => :shoo(door(from, direction))
  }
}

fn Which.pick(self, wizard: Wizard) -> List<SpellId> {
  ids = wizard.castings.filter_map(casting => {
    is_match = match self {
      :numbered(id) => casting.id == id
      :named(name) => casting.spell.label().0 == name
      :all => true
    }

    if is_match { casting.id } else { none }
  })

  oldest = ids.first() else fail Refusal.not_under_way
  if self is :all { ids } else { [oldest] }
}
