// A game as it's saved. It's restored by playing it again, so whatever is in storage, a restored
// game keeps every rule.
import json { Json }
import ./friends { Friend }
import ./games { Game, heirlooms, mistakes_allowed, wrong_guesses }
import ./repertoire { most_patches }

// `has_gone_on` says that the player has left the answer to the last of their `touches`.
pub data Record {
  seed: Int,
  touches: List<Size> = [],
  has_gone_on: Bool = false,
  friends: List<Friend> = [],
}

pub Record is Json

// The two are at the same point of the same game, whoever has joined them.
pub fn Record.is_same_game(self, other: Record) -> Bool {
  claim result == (Record { ..self, friends: other.friends } == other)

  @seed == other.seed and @touches == other.touches and @has_gone_on == other.has_gone_on
}

// The other game has made all of this one's guesses, and perhaps more.
pub fn Record.leads_to(self, other: Record) -> Bool {
  @seed == other.seed
    and @touches.size <= other.touches.size
    and other.touches[..@touches.size] == @touches
}

// The keepsake that this game becomes, if it has no guess left to make.
pub fn Record.ending(self) -> Record? {
  ended = Record { ..self, has_gone_on: true }
  if ended.is_keepsake() { ended } else { none }
}

pub spec fn is_record_of(record: Record, game: Game) -> Bool {
  record.seed == game.quilt.seed
    and record.touches.size == game.guesses.size
    and every round, guess in game.guesses { guess.touched == record.touches[round] }
}

// How many of the first rounds' guesses weren't the newest patch.
spec fn misses(record: Record, rounds: Int) -> Int {
  range_list(0, rounds).count(round => record.touches[round] != 3 + round)
}

// A game could have had these first rounds. In each there was a chance left and a patch to add, and
// the guess was on the quilt.
spec fn could_play(record: Record, rounds: Int) -> Bool {
  every round in 0..rounds {
    misses(record, round) < 3 and 3 + round < 1944 and record.touches[round] <= 3 + round
  }
}

// The record is of a game that was played to its end.
pub spec fn is_ended(record: Record) -> Bool {
  rounds = record.touches.size
  could_play(record, rounds)
    and record.has_gone_on
    and (misses(record, rounds) == 3 or 3 + rounds == 1944)
}

pub fn record_of(game: Game) -> Record {
  claim is_record_of(result, game) and result.friends == game.friends
  claim result.has_gone_on == (game.phase is :seeking | :finished)

  // With the claim on `keepsake`, this says that a finished game can always be taken out again.
  claim if game.phase == :finished { is_ended(result) } by {
    prove every rounds in 0..=game.guesses.size {
      wrong_guesses(game.guesses[..rounds]) == misses(result, rounds)
    }
  }

  Record {
    seed: game.quilt.seed,
    touches: game.guesses.map(guess => guess.touched),
    has_gone_on: game.phase == :seeking or game.phase == :finished,
    friends: game.friends,
  }
}

// Returns none if no game could have gone this way.
pub fn Record.replay(self) -> Game? {
  claim (result is not none) == could_play(self, @touches.size)

  // A reload takes back no guess, and adds none.
  claim if result is some(game) { is_record_of(self, game) }
  claim if result is some(game) { @has_gone_on == (game.phase is :seeking | :finished) }

  // It loses no friend whose game is sound, and adds none.
  claim if result is some(game) {
    (every friend in @friends { game.friends.has(friend) == friend.is_sound() })
      and every friend in game.friends { @friends.has(friend) }
  }

  var game = Game(@seed)
  for round, number in @touches {
    invariant game.guesses.size == round and could_play(self, round)
    invariant wrong_guesses(game.guesses) == misses(self, round)

    game.go_on()
    if game.phase != :seeking { return none }
    game.touch(try game.quilt.order.find(number))
  }

  if @has_gone_on { game.go_on() }
  for friend in @friends { game.join(friend) }
  game
}

// Returns none unless the game was played to its end.
pub fn Record.keepsake(self) -> Game? {
  claim (result is not none) == is_ended(self)
  claim if result is some(game) { game.phase == :finished and is_record_of(self, game) }

  game = try @replay()
  if game.phase == :finished { game } else { none }
}

// This doesn't play the game again, so it's quick enough to ask of every record in the chest.
pub fn Record.is_keepsake(self) -> Bool {
  claim result == is_ended(self)

  var mistakes = 0
  for round, touched in @touches {
    invariant could_play(self, round) and mistakes == misses(self, round)

    newest = heirlooms + round
    if mistakes >= mistakes_allowed or newest >= most_patches or touched > newest { return false }
    if touched != newest { mistakes += 1 }
  }

  @has_gone_on and (mistakes == mistakes_allowed or heirlooms + @touches.size == most_patches)
}
