// Turns a trial that failed with a rule skipped into commands that repeat it in a calm game.
import ./cache { Capacity }
import ./checker { Strike }
import ./game { Game }
import ./rule { Rule }
import ./script

// It plays the game as it goes, to find which command each blackout strikes.
type Typist { game: Game, typed: List<Text> = [] }

pub fn commands(
  adventure: [u8],
  strikes: [Strike],
  capacity: Capacity,
  skipped: Rule,
) -> List<Text> {
  var typist = Typist { game: Game.new(capacity, skipped: skipped) }
  for index, strike in strikes {
    if index == 0 {
      typist.play_until(strike, script.typed_orders(adventure))
    } else if strike.is_in_sequel {
      typist.enter("wake")
      typist.play_until(strike, script.typed_orders(script.sequel_text))
    } else {
      typist.play_until(strike, ["wake"])
    }
  }

  typist.typed + ["wake"]
}

fn Typist.play_until(edit self, strike: Strike, run: [Text]) {
  // A torn record ends in the same dungeon as a lost one, so the simplest trial never has one.
  if strike.blackout is not none { @enter("doom {strike.fuse.writes_left + 1} lost") }
  for command in run {
    @enter(command)
    if not @game.is_awake() { return }
  }

  @enter("blackout")
}

fn Typist.enter(edit self, command: Str) {
  _ = @game.respond(command)
  @typed.push(command)
}
