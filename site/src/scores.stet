// How the player's game compares with their friends'.
import ./friends { Friend }
import ./games { Game }
import ./records { Record, is_record_of }
import ./rounds { is_find }

pub spec fn newcomers_in(touches: [Size]) -> Int {
  range_list(0, touches.size).count(round => touches[round] == 3 + round)
}

pub fn found_by(touches: [Size]) -> Int {
  claim result == newcomers_in(touches)

  var found = 0
  for round, touched in touches {
    invariant found == range_list(0, round).count(earlier => touches[earlier] == 3 + earlier)

    if is_find(round, touched) { found += 1 }
  }

  found
}

// The most newcomers that any friend found.
pub fn to_beat(game: Game) -> Int? {
  claim (result is none) == game.friends.is_empty()
  claim if result is some(most) {
    (any friend in game.friends { newcomers_in(friend.touches) == most })
      and every friend in game.friends { newcomers_in(friend.touches) <= most }
  }

  game.friends.map(friend => found_by(friend.touches)).max()
}

// What a friend did in one round.
pub type Outcome = found | mistook(Size) | had_finished
pub data Report { name: Text, outcome: Outcome }

// What each friend did in the round that the player has just answered.
pub fn reports(game: Game) -> List<Report> {
  // Nothing is told of a round until the player has guessed in it.
  claim result.size == (if game.phase == :answered { game.friends.size } else { 0 })
  claim every i, report in result {
    (friend, round) = (game.friends[i], game.guesses.size - 1)
    report.name == friend.name and match report.outcome {
      :found => friend.touches.get(round) == 3 + round
      :mistook(number) => friend.touches.get(round) == number and number < 3 + round
      :had_finished => friend.touches.size <= round
    }
  }

  if game.phase != :answered { return [] }
  round = game.guesses.size - 1
  game.friends.map(friend => Report { name: friend.name, outcome: outcome_of(friend, round) })
}

fn outcome_of(friend: Friend, round: Size) -> Outcome {
  touched = friend.touches.get(round) else return :had_finished
  if is_find(round, touched) { :found } else { :mistook(touched) }
}

// One row of the scoreboard. Player 0 is the one at this browser, and the rest are the friends as
// they joined. `finds` says for each of their rounds whether they found the newcomer.
pub data Standing { player: Size, place: Int, found: Int, finds: List<Bool> }

fn touches_of(game: Game, player: Size) -> List<Size> {
  require player <= game.friends.size
  claim if player == 0 {
    is_record_of(Record { seed: game.quilt.seed, touches: result }, game)
  }

  claim if player > 0 { result == game.friends[player - 1].touches }

  if player == 0 {
    game.guesses.map(guess => guess.touched)
  } else {
    game.friends[player - 1].touches
  }
}

// Each player's score.
fn scores(game: Game) -> List<Int> {
  claim result.size == 1 + game.friends.size
  claim every player, found in result { found == newcomers_in(touches_of(game, player)) }

  List.filled_by(1 + game.friends.size, player => found_by(touches_of(game, player)))
}

// Ties share a place, and the next is skipped.
fn place_among(all: [Int], player: Size) -> Int { 1 + all.count(found => found > all[player]) }

pub fn own_place(game: Game) -> Int {
  claim result == 1 + scores(game).count(found => found > scores(game)[0])

  place_among(scores(game), 0)
}

pub fn standings(game: Game) -> List<Standing> {
  // Everyone has one row.
  claim result.size == 1 + game.friends.size
  claim every player in 0..result.size {
    any row in result { row.player == player }
  }

  // Each row is true to that player's guesses.
  claim every row in result {
    row.player <= game.friends.size and is_true_to(row, touches_of(game, row.player))
  }

  claim every row in result {
    row.place == 1 + scores(game).count(found => found > row.found)
  }

  // The most come first, and a tie is in order of joining.
  claim every i in 1..result.size {
    (above, below) = (result[i - 1], result[i])
    above.found > below.found or (above.found == below.found and above.player < below.player)
  }

  all = scores(game)
  List
    .filled_by(all.size, player => Size(player))
    .sorted_by(player => (-all[player], player))
    .map(player => Standing {
      player,
      place: place_among(all, player),
      found: all[player],
      finds: finds_of(touches_of(game, player)),
    })
}

spec fn is_true_to(row: Standing, touches: [Size]) -> Bool {
  row.found == newcomers_in(touches)
    and row.finds.size == touches.size
    and every round, touched in touches { row.finds[round] == (touched == 3 + round) }
}

fn finds_of(touches: [Size]) -> List<Bool> {
  List.filled_by(touches.size, round => is_find(round, touches[round]))
}
