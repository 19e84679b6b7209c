import ./helpers { played }

// The newest patches are 3 to 9. Patch 1 is taken for 5 and for 9, and patch 4 for 7.
fn guesses() -> List<Guess> { played(1, [3, 4, 1, 6, 4, 8, 1]).guesses }

test "familiarity runs from a patch's arrival to its first mix-up" {
  expect List.filled_by(10, number => rounds_familiar(guesses(), number))
    == [7, 2, 7, 6, 2, 4, 3, 2, 1, 0]
}

test "the mix-ups are in the order that they happened" {
  expect mix_ups(guesses()).map(guess => (guess.touched, guess.newest)) == [(1, 5), (4, 7), (1, 9)]
}

test "a lifeline tells a patch's story round by round" {
  expect lifeline(guesses(), 1)
    == [:familiar, :familiar, :mistaken, :doubted, :doubted, :doubted, :mistaken]
  expect lifeline(guesses(), 4)
    == [:unborn, :found, :familiar, :familiar, :mistaken, :doubted, :doubted]
  expect lifeline(guesses(), 7)
    == [:unborn, :unborn, :unborn, :unborn, :missed, :familiar, :familiar]
}
