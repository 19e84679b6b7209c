import ./helpers { flawless, place_of, played }

test "the game goes on after two mistakes, and ends after three" {
  var game = played(1, [3, 0, 5, 5])
  expect (game.found(), game.mistakes()) == (2, 2)
  game.go_on()
  expect game.phase == :seeking and game.quilt.size() == 8
  game.touch(place_of(game, 6))
  game.go_on()
  expect game.phase == :finished and game.quilt.size() == 8
}

test "a second touch, or a touch before any birth, doesn't count" {
  var opening = Game(1), answered = played(1, [3])
  opening.touch(0)
  answered.touch(place_of(answered, 0))
  expect opening.guesses == [] and answered.guesses == [Guess { newest: 3, touched: 3 }]
}

test "going on twice adds one patch" {
  var game = Game(1)
  game.go_on()
  game.go_on()
  expect game.quilt.size() == 4
}

type Move = touch(u8) | go_on

// Random touches end a game within a few rounds, so the head start takes it to later generations.
test "no game ends before its third mistake" (seed: u32, head_start: u8, moves: List<Move>) {
  var game = flawless(seed, head_start % 20)
  for move in moves {
    match move {
      :touch(place) => game.touch(place % 8)
      :go_on => game.go_on()
    }

    expect game.phase != :finished or game.mistakes() == 3
  }
}
