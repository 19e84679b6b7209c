fn quilt(seed: Int, rounds: Int) -> Record { Record { seed, touches: List.filled(rounds, 0) } }

test "a full chest gives up the oldest of its smallest quilts, and takes no quilt twice" {
  var chest = Chest {}
  for seed, rounds in [20, 9, 5, 9, 5, 9, 9, 9, 9, 9, 9, 9, 3] { chest.keep(quilt(seed, rounds)) }
  chest.keep(quilt(12, 3))
  expect chest.quilts.map(kept => kept.seed) == [12, 11, 10, 9, 8, 7, 6, 5, 4, 3, 1, 0]
}
