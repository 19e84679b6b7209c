// What a game's guesses alone say about it, whatever its seed. `touches` has the number of the
// patch that was touched in each round, and both are counted from 0.
import ./repertoire { most_patches }

pub const heirlooms = 3
pub const mistakes_allowed = 3

fn newcomer_of(round: Size) -> Int { heirlooms + round }

// Whether touching this patch in this round finds the newcomer.
pub fn is_find(round: Size, touched: Size) -> Bool {
  claim result == (touched == 3 + round)

  touched == newcomer_of(round)
}

// How many of the first rounds' guesses weren't the newest patch.
pub spec fn misses(touches: [Size], rounds: Int) -> Int {
  range_list(0, rounds).count(round => touches[round] != 3 + round)
}

// A game could have had these first rounds. In each there was a chance left and a patch to add, and
// the guess was on the quilt.
pub spec fn could_play(touches: [Size], rounds: Int) -> Bool {
  every round in 0..rounds {
    misses(touches, round) < 3 and 3 + round < 1944 and touches[round] <= 3 + round
  }
}

// A game could have had these rounds, and no more.
pub spec fn are_all_rounds(touches: [Size]) -> Bool {
  rounds = touches.size
  could_play(touches, rounds) and (misses(touches, rounds) == 3 or 3 + rounds == 1944)
}

// This doesn't play the game again, so it's quick enough to ask of every record in the chest.
pub fn is_played_out(touches: [Size]) -> Bool {
  claim result == are_all_rounds(touches)

  var mistakes = 0
  for round, touched in touches {
    invariant could_play(touches, round) and mistakes == misses(touches, round)

    newest = newcomer_of(round)
    if mistakes >= mistakes_allowed or newest >= most_patches or touched > newest { return false }
    if not is_find(round, touched) { mistakes += 1 }
  }

  mistakes == mistakes_allowed or heirlooms + touches.size == most_patches
}
