import json
import ./chests { Chest }
import ./friends { Friend }
import ./games { Game }
import ./records { Record }

pub fn place_of(game: Game, number: Int) -> Int {
  game.quilt.order.find(number) else panic("patch {number} isn't on the quilt")
}

// A game in which these patches were touched, one in each round. Patch 3 is the first to be sought.
pub fn played(seed: Int, touches: [Int]) -> Game {
  var game = Game(seed)
  for number in touches {
    game.go_on()
    game.touch(place_of(game, number))
  }

  game
}

// A game with no mistakes, which has just answered this many rounds.
pub fn flawless(seed: Int, rounds: Int) -> Game {
  played(seed, List.filled_by(rounds, round => round + 3))
}

pub fn gone_on(take game: Game) -> Game {
  game.go_on()
  game
}

// A game with no mistakes, in which the newest of this many patches is being sought.
pub fn seeking(seed: Int, size: Int) -> Game { gone_on(flawless(seed, size - 4)) }

// Seed 2027 after guesses 3 and 4. It's the Marlowe quilt.
pub fn silas_is_born() -> Game { seeking(2027, 6) }

// Seed 13, just past its third mistake.
pub fn nearly_done() -> Game { played(13, [0, 0, 0]) }

pub fn restored(record: Record) -> Game { record.replay() else panic("no game could go that way") }

// A finished game of 17 patches. The last three newcomers were each passed over for their favorite.
pub fn fooled_by_twins(seed: Int) -> Game {
  var game = flawless(seed, 11)
  for number in 14..17 {
    game.go_on()
    game.touch(place_of(game, game.quilt.patches[number].favorite else panic("no favorite")))
  }

  gone_on(game)
}

// A finished game of this many patches, in which the last three were passed over for the heirlooms.
pub fn fooled_by_heirlooms(seed: Int, size: Int) -> Game {
  gone_on(played(seed, List.filled_by(size - 6, round => round + 3) + [0, 1, 2]))
}

// Each count is within four standard deviations of an even share.
pub fn is_even(counts: [Int]) -> Bool {
  share = F64(counts.sum()) / F64(counts.size)
  counts.all(count => (F64(count) - share).abs() < 4.0 * share.sqrt())
}

// The save of a finished game of this many patches, which ended with three guesses at the first.
pub fn finished_record(seed: Int, size: Int) -> Record {
  touches: List<Size> =
    List.filled_by(size - 3, round => if round < size - 6 { round + 3 } else { 0 })
  Record { seed, touches, has_gone_on: true }
}

// Seeds 1 to `count` in that order, each finished with this many patches.
pub fn keepsakes(count: Int, size: Int) -> List<Record> {
  List.filled_by(count, i => finished_record(i + 1, size))
}

pub const bellamy = finished_record(100, 6)
pub const alder = finished_record(101, 6)

pub fn chest_text(quilts: List<Record>) -> Text { json.encode(Chest { quilts }) }

pub fn seeds_of(chest: Chest) -> List<Int> { chest.quilts.map(record => record.seed) }

// Each keepsake's seed, and its friends' names. Both are sorted.
pub fn contents(quilts: [Record]) -> List<(Int, List<Text>)> {
  quilts.map(quilt => (quilt.seed, quilt.friends.map(friend => friend.name).sorted())).sorted()
}

// Four players of seed 11, who found 5, 7, 5 and 0 newcomers.
pub const ann = Friend { name: "Ann", touches: [3, 4, 5, 1, 7, 0, 9, 2] }
pub const bo = Friend { name: "Bo", touches: [3, 0, 5, 6, 7, 8, 9, 10, 4, 6] }
pub const cy = Friend { name: "Cy", touches: [3, 4, 1, 6, 7, 8, 1, 4] }
pub const dee = Friend { name: "Dee", touches: [0, 0, 0] }

pub fn joined(take game: Game, friends: [Friend]) -> Game {
  for friend in friends { game.join(friend) }
  game
}

// She found 900 newcomers.
pub const eve = Friend { name: "Eve", touches: finished_record(11, 906).touches }

// The finished game of seed 11 that has this player's guesses.
pub fn game_of(player: Friend) -> Game {
  Record { seed: 11, touches: player.touches, has_gone_on: true }.keepsake()
    else panic("it isn't finished")
}
