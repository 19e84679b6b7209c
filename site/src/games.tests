import random
import ./helpers { flawless, is_even, place_of, played }
import ./sewing

test "the game goes on after two mistakes, and ends after three" {
  var game = played(1, [3, 0, 5, 5])
  expect (game.found(), game.mistakes()) == (2, 2)
  game.go_on()
  expect game.phase == :seeking and game.quilt.size() == 8
  game.touch(place_of(game, 6))
  game.go_on()
  expect game.phase == :finished and game.quilt.size() == 8
}

test "a second touch, or a touch before any birth, doesn't count" {
  var opening = Game(1), answered = played(1, [3])
  opening.touch(0)
  answered.touch(place_of(answered, 0))
  expect opening.guesses == [] and answered.guesses == [Guess { newest: 3, touched: 3 }]
}

test "going on twice adds one patch" {
  var game = Game(1)
  game.go_on()
  game.go_on()
  expect game.quilt.size() == 4
}

type Move = touch(u8) | go_on

// Random touches end a game within a few rounds, so the head start takes it to later generations.
test "no game ends before its third mistake" (seed: u32, head_start: u8, moves: List<Move>) {
  var game = flawless(seed, head_start % 20)
  for move in moves {
    match move {
      :touch(place) => game.touch(place % 8)
      :go_on => game.go_on()
    }

    expect game.phase != :finished or game.mistakes() == 3
  }
}

// The places of some patches in one round. The favorite of a patch that has none is the first.
data Round {
  newest: Int,
  favorite: Int,
  newest_before: Int,
  favorite_before: Int,
  // Where the first two patches of the last round's quilt have gone.
  neighbors: (Int, Int),
  // How the newest patch and its favorite are turned.
  turns: (Int, Int),
}

// The rounds of many real games, by the size of the quilt. The seeds are like the page's.
fn survey() -> Map<Int, List<Round>> {
  var rng = random.new(1), rounds = Map<Int, List<Round>>()
  for _ in 0..2000 {
    var game = Game(rng.below(1_000_000_000))
    for size in 4..=30 {
      before = game
      game.go_on()
      favorite = game.quilt.patches[size - 1].favorite else 0
      turns = sewing.turns(game.quilt.seed, size)
      rounds.get_or_insert(size, []).push(Round {
        newest: place_of(game, size - 1),
        favorite: place_of(game, favorite),
        newest_before: place_of(before, size - 2),
        favorite_before: place_of(before, favorite),
        neighbors: (place_of(game, before.quilt.order[0]), place_of(game, before.quilt.order[1])),
        turns: (Int(turns[place_of(game, size - 1)]), Int(turns[place_of(game, favorite)])),
      })

      game.touch(place_of(game, size - 1))
    }
  }

  rounds
}

// How many rounds have each outcome, from 0 up to `outcomes`.
fn tallied(rounds: [Round], outcomes: Int, outcome: fn(Round) -> Int) -> List<Int> {
  var counts = List.filled(outcomes, 0)
  for round in rounds { counts[outcome(round)] += 1 }
  counts
}

// Pearson's test, at five standard deviations. It sees a bias that's spread over many small counts.
fn is_even_overall(counts: [Int]) -> Bool {
  (share, freedom) = (F64(counts.sum()) / F64(counts.size), F64(counts.size - 1))
  excess = counts.sum(count => (F64(count) - share).pow(2.0) / share) - freedom
  excess < 5.0 * (2.0 * freedom).sqrt()
}

// A player who knew the clue's place would do no better, whether by counting on from it or by any
// other rule. The clue has one of `size - 1` places.
fn tells_nothing(rounds: [Round], size: Int, clue: fn(Round) -> Int) -> Bool {
  is_even(tallied(rounds, size, it => (it.newest - clue(it)).floor_mod(size)))
    and is_even_overall(tallied(rounds, size * (size - 1), it => clue(it) * size + it.newest))
}

// A patch's place, if the places were counted without another patch's.
fn skipping(place: Int, other: Int) -> Int {
  if place > other { place - 1 } else { place }
}

test "in real games, no position or turn helps to find the newest patch" {
  set_time_limit(120s)
  for size, rounds in survey() {
    expect is_even(tallied(rounds, size, it => it.newest))
    expect tells_nothing(rounds, size, it => it.newest_before)
    expect tells_nothing(rounds, size, it => it.favorite_before)

    // A smaller quilt has no favorites or turns, and too few orders to avoid its last one evenly.
    if size < 7 { continue }
    expect tells_nothing(rounds, size, it => skipping(it.favorite, it.newest))
    expect is_even(tallied(rounds, 4 * 4, it => it.turns.0 * 4 + it.turns.1))

    // If the old patches kept to any pattern, the newest would be the one that broke it.
    expect is_even(tallied(rounds, size, it => (it.favorite - it.favorite_before).floor_mod(size)))
    expect is_even(
      tallied(rounds, size - 1, it => (it.neighbors.1 - it.neighbors.0).floor_mod(size) - 1)
    )
  }
}
