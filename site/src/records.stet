// A game as it's saved. It's restored by playing it again, so whatever is in storage, a restored
// game keeps every rule.
import json { Json }
import ./friends { Friend }
import ./games { Game, wrong_guesses }
import ./rounds { are_all_rounds, could_play, is_played_out, misses }

// `has_gone_on` says that the player has left the answer to the last of their `touches`.
pub data Record {
  seed: Int,
  touches: List<Size> = [],
  has_gone_on: Bool = false,
  friends: List<Friend> = [],
}

pub Record is Json

// A game is known by its seed and its guesses, whoever has joined it and whether or not the player
// has gone on.
pub data GameId { seed: Int, touches: List<Size> }
pub GameId is Json

pub fn Record.id(self) -> GameId {
  claim result.seed == @seed and result.touches == @touches

  GameId { seed: @seed, touches: @touches }
}

// The two are the same game, and the player has gone on in both or in neither.
pub fn Record.is_same_point(self, other: Record) -> Bool {
  claim result == (Record { ..self, friends: other.friends } == other)

  @seed == other.seed and @touches == other.touches and @has_gone_on == other.has_gone_on
}

// The other game has made all of this one's guesses, and perhaps more.
pub fn Record.leads_to(self, other: Record) -> Bool {
  @seed == other.seed
    and @touches.size <= other.touches.size
    and other.touches[..@touches.size] == @touches
}

// The keepsake that this game becomes, if it has no guess left to make.
pub fn Record.ending(self) -> Record? {
  ended = Record { ..self, has_gone_on: true }
  if ended.is_keepsake() { ended } else { none }
}

pub spec fn is_record_of(record: Record, game: Game) -> Bool {
  record.seed == game.quilt.seed
    and record.touches.size == game.guesses.size
    and every round, guess in game.guesses { guess.touched == record.touches[round] }
}

// The record is of a game that was played to its end.
pub spec fn is_ended(record: Record) -> Bool {
  record.has_gone_on and are_all_rounds(record.touches)
}

pub fn record_of(game: Game) -> Record {
  claim is_record_of(result, game) and result.friends == game.friends
  claim result.has_gone_on == (game.phase is :seeking | :finished)

  // With the claim on `keepsake`, this says that a finished game can always be taken out again.
  claim if game.phase == :finished { is_ended(result) } by {
    prove every rounds in 0..=game.guesses.size {
      wrong_guesses(game.guesses[..rounds]) == misses(result.touches, rounds)
    }
  }

  Record {
    seed: game.quilt.seed,
    touches: game.guesses.map(guess => guess.touched),
    has_gone_on: game.phase == :seeking or game.phase == :finished,
    friends: game.friends,
  }
}

// Returns none if no game could have gone this way.
pub fn Record.replay(self) -> Game? {
  claim (result is not none) == could_play(@touches, @touches.size)

  // A reload takes back no guess, and adds none.
  claim if result is some(game) { is_record_of(self, game) }
  claim if result is some(game) { @has_gone_on == (game.phase is :seeking | :finished) }

  // It loses no friend whose game is sound, and adds none.
  claim if result is some(game) {
    (every friend in @friends { game.friends.has(friend) == friend.is_sound() })
      and every friend in game.friends { @friends.has(friend) }
  }

  var game = Game(@seed)
  for round, number in @touches {
    invariant game.guesses.size == round and could_play(@touches, round)
    invariant wrong_guesses(game.guesses) == misses(@touches, round)

    game.go_on()
    if game.phase != :seeking { return none }
    game.touch(try game.quilt.order.find(number))
  }

  if @has_gone_on { game.go_on() }
  for friend in @friends { game.join(friend) }
  game
}

// Returns none unless the game was played to its end.
pub fn Record.keepsake(self) -> Game? {
  claim (result is not none) == is_ended(self)
  claim if result is some(game) { game.phase == :finished and is_record_of(self, game) }

  game = try @replay()
  if game.phase == :finished { game } else { none }
}

pub fn Record.is_keepsake(self) -> Bool {
  claim result == is_ended(self)

  @has_gone_on and is_played_out(@touches)
}

pub fn Record.is_keepsake_of(self, seed: Int) -> Bool { @seed == seed and @is_keepsake() }
