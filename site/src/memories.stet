// What the keepsake remembers about each patch.
import ./games { Guess, heirlooms }

// The first round in which a patch is an old one. Rounds are counted from 0.
fn first_old_round(number: Size) -> Int { max(0, number + 1 - heirlooms) }

// A patch stays familiar from the round after it arrives until it's first taken for the newest.
pub fn rounds_familiar(guesses: [Guess], number: Size) -> Int {
  require first_old_round(number) <= guesses.size
  spec end = first_old_round(number) + result
  claim result >= 0 and end <= guesses.size
  claim every round in first_old_round(number)..end { guesses[round].touched != number }
  claim end == guesses.size or guesses[end].touched == number

  since = guesses[first_old_round(number)..]
  since.find_where(guess => guess.touched == number) else since.size
}

pub fn mix_ups(guesses: [Guess]) -> List<Guess> {
  claim every guess in guesses { result.has(guess) == (guess.touched != guess.newest) }

  guesses.filter(guess => guess.is_wrong())
}

// What became of a patch in one round.
pub table Stitch | meaning: Str {
  unborn         | "Not yet sewn"
  found          | "Found when new"
  missed         | "Missed when new"
  familiar       | "Familiar"
  mistaken       | "Taken for the newest"
  doubted        | "After a mix-up"
}

// A stitch for each round of the game.
pub fn lifeline(guesses: [Guess], number: Size) -> List<Stitch> {
  familiar_until = first_old_round(number) + rounds_familiar(guesses, number)
  List.filled_by(guesses.size, round => stitch(guesses[round], number, round < familiar_until))
}

fn stitch(guess: Guess, number: Size, is_familiar: Bool) -> Stitch {
  if number > guess.newest { return :unborn }
  if number == guess.newest {
    return if guess.is_wrong() { :missed } else { :found }
  }

  if number == guess.touched { return :mistaken }
  if is_familiar { :familiar } else { :doubted }
}
