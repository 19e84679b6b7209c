import ./helpers { ann, finished_record, game_of, joined }

test "the standings are those of a plain count, in whatever order friends join" (seeds: List<u8>) {
  founds = seeds.map(seed => Int(seed) % 8)
  friends = List.filled_by(founds.size, i => Friend {
    name: "No. {i}",
    touches: finished_record(11, founds[i] + 6).touches,
  })

  var expected = List<(Int, Int, Int)>()
  for found in reverse 0..8 {
    place = expected.size + 1
    for player, theirs in [5] + founds {
      if theirs == found { expected.push((place, player, found)) }
    }
  }

  game = joined(game_of(ann), friends)
  expect standings(game).map(row => (row.place, Int(row.player), row.found)) == expected
  expect expected.has((own_place(game), 0, 5)) and to_beat(game) == founds.max()
}
