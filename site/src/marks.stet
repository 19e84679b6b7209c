// The ribbons that point out patches during play.
import ./games { Game }

pub type Mark = heirloom | newest | mistaken

pub fn mark_of(game: Game, number: Size) -> Mark? {
  // No patch is marked while the player is looking for the newest.
  claim if game.phase == :seeking { result is none }
  claim if game.phase == :answered {
    (result == :newest) == (number == game.quilt.patches.size - 1)
  }

  if game.phase == :opening { return :heirloom }
  if game.phase != :answered { return none }
  guess = try game.guesses.last()
  if number == guess.newest { :newest } else if number == guess.touched { :mistaken } else { none }
}
