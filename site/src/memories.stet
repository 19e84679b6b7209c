// What the keepsake remembers about each patch.
import ./games { Guess, are_rounds }
import ./rounds { heirlooms }

// The first round in which a patch is an old one. Rounds are counted from 0.
fn first_old_round(number: Size) -> Int { max(0, number + 1 - heirlooms) }

// A patch stays familiar from the round after it arrives until it's first taken for the newest.
spec fn is_familiar_in(round: Int, guesses: [Guess], number: Size) -> Bool {
  number < guesses[round].newest and every so_far in 0..=round {
    guesses[so_far].touched != number or guesses[so_far].newest == number
  }
}

pub fn rounds_familiar(guesses: [Guess], number: Size) -> Int {
  require first_old_round(number) <= guesses.size
  claim if are_rounds(guesses) {
    result == range_list(0, guesses.size).count(round => is_familiar_in(round, guesses, number))
  }

  since = guesses[first_old_round(number)..]
  since.find_where(guess => guess.touched == number) else since.size
}

pub fn mix_ups(guesses: [Guess]) -> List<Guess> {
  // They're the wrong guesses and nothing else, once each and in the order that they were made.
  claim result == guesses.filter(guess => guess.touched != guess.newest)

  guesses.filter(guess => guess.is_wrong())
}

// What became of a patch in one round.
pub table Stitch | meaning: Str {
  unborn         | "Not yet sewn"
  found          | "Found when new"
  missed         | "Missed when new"
  familiar       | "Familiar"
  mistaken       | "Taken for the newest"
  doubted        | "After a mix-up"
}

// A stitch for each round of the game.
pub fn lifeline(guesses: [Guess], number: Size) -> List<Stitch> {
  claim result.size == guesses.size
  claim if are_rounds(guesses) {
    every round, guess in guesses {
      match result[round] {
        :unborn => number > guess.newest
        :found => number == guess.newest and number == guess.touched
        :missed => number == guess.newest and number != guess.touched
        :familiar => is_familiar_in(round, guesses, number)
        :mistaken => number < guess.newest and number == guess.touched
        :doubted => number < guess.newest
          and number != guess.touched
          and not is_familiar_in(round, guesses, number)
      }
    }
  }

  familiar_until = first_old_round(number) + rounds_familiar(guesses, number)
  List.filled_by(guesses.size, round => stitch(guesses[round], number, round < familiar_until))
}

fn stitch(guess: Guess, number: Size, is_familiar: Bool) -> Stitch {
  if number > guess.newest { return :unborn }
  if number == guess.newest {
    return if guess.is_wrong() { :missed } else { :found }
  }

  if number == guess.touched { return :mistaken }
  if is_familiar { :familiar } else { :doubted }
}
