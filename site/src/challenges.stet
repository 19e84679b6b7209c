// A finished game as it's sent to a friend, in the part of a link that follows the #.
import ./friends { Friend }
import ./games { Game }
import ./records { record_of }

pub data Challenge { seed: Int, friend: Friend }

pub fn challenge_from(game: Game, name: Str) -> Challenge {
  Challenge { seed: game.quilt.seed, friend: Friend { name, touches: record_of(game).touches } }
}

pub fn Challenge.fragment(self) -> Text {
  guesses = @friend.touches.map(touched => "{touched}").join("-")
  "quilt={@seed}&from={@friend.name.percent_encode()}&guesses={guesses}"
}
