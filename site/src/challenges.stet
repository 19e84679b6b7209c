// A finished game as it's sent to a friend, in the part of a link that follows the #.
import ./chests { Chest }
import ./friends { Friend, name_from }
import ./games { Game, wrong_guesses }
import ./records { GameId, Record, is_ended, is_record_of, record_of }

pub data Challenge { seed: Int, friend: Friend }

pub fn challenge_from(game: Game, name: Str) -> Challenge {
  Challenge { seed: game.quilt.seed, friend: Friend { name, touches: record_of(game).touches } }
}

pub fn Challenge.fragment(self) -> Text {
  guesses = @friend.touches.map(touched => "{touched}").join("-")
  "quilt={@seed}&from={@friend.name.percent_encode()}&guesses={guesses}"
}

// Where a link's friend belongs.
pub type Destination = game | keepsake(Record) | given_away | new_quilt

pub fn Challenge.destination(self, game: Game, chest: Chest) -> Destination {
  claim (result == :game) == (game.quilt.seed == @seed)
  claim if result is :keepsake(record) { chest.earliest(@seed) == record }

  // Nobody is invited to a quilt that they're on or have finished, even if they've given it away,
  // and anybody else is.
  spec is_absent = game.quilt.seed != @seed
    and every kept in chest.quilts { kept.seed != @seed or not is_ended(kept) }
  claim (result == :new_quilt) == (is_absent and every gift in chest.gifts { gift.seed != @seed })
  claim (result == :given_away) == (is_absent and any gift in chest.gifts { gift.seed == @seed })

  if game.quilt.seed == @seed { return :game }
  if chest.earliest(@seed) is some(record) { return :keepsake(record) }
  if chest.gifts.any(gift => gift.seed == @seed) { :given_away } else { :new_quilt }
}

// The player who has this name sent it themselves, from any of their games of the quilt.
pub fn Challenge.is_own(self, name: Str, game: Game, chest: Chest) -> Bool {
  spec sent = Record { seed: @seed, touches: @friend.touches }
  claim result
    == (@friend.name == name
      and (is_record_of(sent, game)
        or (any kept in chest.quilts { kept.seed == sent.seed and kept.touches == sent.touches })
        or any gift in chest.gifts { gift.seed == sent.seed and gift.touches == sent.touches }))

  id = GameId { seed: @seed, touches: @friend.touches }
  @friend.name == name
    and (record_of(game).id() == id
      or chest.quilts.any(kept => kept.id() == id)
      or chest.gifts.has(id))
}

// Taking the challenge would throw away a quilt that the player has begun.
pub fn Challenge.would_unpick(self, game: Game, chest: Chest) -> Bool {
  claim if result { @destination(game, chest) == :new_quilt }

  // Without a warning, a new quilt replaces only one that's bound for the chest or is untouched.
  claim if @destination(game, chest) == :new_quilt {
    result
      != (game.phase == :finished
        or wrong_guesses(game.guesses) == 3
        or (game.quilt.patches.size == 3 and game.friends.is_empty()))
  }

  @destination(game, chest) == :new_quilt
    and (game.phase != :opening or not game.friends.is_empty())
    and game.phase != :finished
    and not game.is_out_of_chances()
}

pub type Reading = no_link | damaged | challenge(Challenge)

pub fn read_fragment(fragment: Str) -> Reading {
  // Only a named player's finished game gets past here.
  claim if result is :challenge(challenge) { challenge.friend.is_sound() }

  if ["quilt", "from", "guesses"].all(key => values_of(key, fragment).is_empty()) {
    return :no_link
  }

  challenge = challenge_in(fragment) else return :damaged
  if challenge.friend.is_sound() { :challenge(challenge) } else { :damaged }
}

fn challenge_in(fragment: Str) -> Challenge? {
  seed = try (try value_of("quilt", fragment)).to_int()
  name = try name_from(try value_of("from", fragment))
  guesses = try value_of("guesses", fragment)
  var touches = List<Size>()
  for guess in guesses.split('-') { touches.push(try Size.of(try guess.bytes.parse_digits(10))) }
  Challenge { seed, friend: Friend { name, touches } }
}

// Returns none unless the key is there just once, with a value that can be decoded.
fn value_of(key: Str, fragment: Str) -> Text? {
  [value] = values_of(key, fragment) else return none
  value.percent_decode()
}

fn values_of(key: Str, fragment: Str) -> List<Text> {
  var values = List<Text>()
  for part in fragment.split('&') {
    if part.strip_prefix("{key}=") is some(value) { values.push(value) }
  }

  values
}
