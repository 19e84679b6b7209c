// A game as it's saved. It's restored by playing it again, so whatever is in storage, a restored
// game keeps every rule.
import json { Json }
import ./games { Game }

// `has_gone_on` says that the player has left the answer to the last of their `touches`.
pub data Record { seed: Int, touches: List<Size> = [], has_gone_on: Bool = false }
pub Record is Json

spec fn is_record_of(record: Record, game: Game) -> Bool {
  record.seed == game.quilt.seed
    and record.touches.size == game.guesses.size
    and every round, guess in game.guesses { guess.touched == record.touches[round] }
}

pub fn record_of(game: Game) -> Record {
  claim is_record_of(result, game)
  claim result.has_gone_on == (game.phase is :seeking | :finished)

  Record {
    seed: game.quilt.seed,
    touches: game.guesses.map(guess => guess.touched),
    has_gone_on: game.phase == :seeking or game.phase == :finished,
  }
}

// Returns none if no game could have gone this way.
pub fn Record.replay(self) -> Game? {
  // A reload takes back no guess, and adds none.
  claim if result is some(game) { is_record_of(self, game) }
  claim if result is some(game) { @has_gone_on == (game.phase is :seeking | :finished) }

  var game = Game(@seed)
  for number in @touches {
    game.go_on()
    if game.phase != :seeking { return none }
    game.touch(try game.quilt.order.find(number))
  }

  if @has_gone_on { game.go_on() }
  game
}

// Returns none unless the game was played to its end.
pub fn Record.keepsake(self) -> Game? {
  claim if result is some(game) { game.phase == :finished and is_record_of(self, game) }

  game = try @replay()
  if game.phase == :finished { game } else { none }
}
