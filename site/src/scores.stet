// How the player's game compares with their friends'.
import ./friends { Friend }
import ./games { Game, heirlooms }

spec fn newcomers_in(touches: [Size]) -> Int {
  range_list(0, touches.size).count(round => touches[round] == 3 + round)
}

fn found_by(touches: [Size]) -> Int {
  claim result == newcomers_in(touches)

  var found = 0
  for round, touched in touches {
    invariant found == range_list(0, round).count(earlier => touches[earlier] == 3 + earlier)

    if touched == heirlooms + round { found += 1 }
  }

  found
}

// The most newcomers that any friend found.
pub fn to_beat(game: Game) -> Int? {
  claim (result is none) == game.friends.is_empty()
  claim if result is some(most) {
    (any friend in game.friends { newcomers_in(friend.touches) == most })
      and every friend in game.friends { newcomers_in(friend.touches) <= most }
  }

  game.friends.map(friend => found_by(friend.touches)).max()
}

// What a friend did in one round.
pub type Outcome = found | mistook(Size) | had_finished
pub data Report { name: Text, outcome: Outcome }

// What each friend did in the round that the player has just answered.
pub fn reports(game: Game) -> List<Report> {
  // Nothing is told of a round until the player has guessed in it.
  claim result.size == (if game.phase == :answered { game.friends.size } else { 0 })
  claim every i, report in result {
    (friend, round) = (game.friends[i], game.guesses.size - 1)
    report.name == friend.name and match report.outcome {
      :found => friend.touches.get(round) == 3 + round
      :mistook(number) => friend.touches.get(round) == number and number < 3 + round
      :had_finished => friend.touches.size <= round
    }
  }

  if game.phase != :answered { return [] }
  round = game.guesses.size - 1
  game.friends.map(friend => Report { name: friend.name, outcome: outcome_of(friend, round) })
}

fn outcome_of(friend: Friend, round: Size) -> Outcome {
  touched = friend.touches.get(round) else return :had_finished
  if touched == heirlooms + round { :found } else { :mistook(touched) }
}
