import ./families { Family }
import ./helpers { ann, bo, flawless, joined, played }
import ./sewing

test "a game comes back just as it was, at every step" (
  seed: u32,
  head_start: u8,
  places: List<u8>,
) {
  var game = flawless(seed, head_start % 16)
  for place in places[..min(places.size, 12)] {
    expect record_of(game).replay() == game
    game.go_on()
    expect record_of(game).replay() == game
    game.touch(Int(place) % game.quilt.size())
  }
}

test "friends come back in the order that they joined" {
  game = joined(played(11, [3, 0]), [bo, ann, bo])
  expect game.friends == [bo, ann] and record_of(game).replay() == game
}

test "a friend whose game is impossible costs only themselves" {
  record = Record { seed: 11, touches: [3], friends: [Friend { ..ann, touches: [99] }, bo] }
  expect record.replay() == joined(played(11, [3]), [bo])
}

test "a record of an impossible game is refused" {
  expect Record { seed: 1, touches: [4] }.replay() is none
  expect Record { seed: 1, touches: [0, 0, 0, 6] }.replay() is none
}

test "any record can be tried without a panic" (record: Record) { _ = record.replay() }

// If this fails, a change has altered every quilt that people have saved.
test "a seed still makes the quilt that it always has" {
  quilt = played(2027, List.filled_by(14, round => round + 3)).quilt
  expect quilt.patches[16].design.description() == "Sawtooth Star in indigo zigzags with lilac"
  expect quilt.order == [5, 1, 2, 15, 6, 4, 10, 0, 7, 16, 8, 11, 9, 14, 13, 12, 3]
}

test "a seed still makes the family, the turns and the borrowings that it always has" {
  (quilt, family) = (flawless(2027, 14).quilt, Family(2027))
  expect (family.surname, family.name(0), family.name(16), family.year(16))
    == ("Marlowe", "Amos", "Hana", 1966)
  expect sewing.turns(2027, 17).map(turn => "{Int(turn)}").join("") == "32313122201020112"
  expect quilt.patches.filter_map(patch => patch.favorite) == [0, 4, 3, 2, 5, 1, 0, 3, 2, 5, 6]
}
