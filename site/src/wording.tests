import ./helpers { played }

const boat = Design { block: :sailboat, print: :dots, dye: :indigo, accent: :yellow }
const tree = Design { block: :pine_tree, print: :gingham, dye: :green, accent: :sky }

test "a comparison names what's shared, or the one difference" {
  expect comparison(boat, tree) == "They have nothing in common."
  expect comparison(boat, Design { ..tree, dye: :indigo }) == "They share their main color."
  expect comparison(boat, Design { ..tree, block: :sailboat, accent: :yellow })
    == "They share their piecing and accent."
  expect comparison(boat, Design { ..boat, print: :rings }) == "They differ only in their print."
}

test "an origin names the favorite, and what it lent" {
  family = Family(1)
  patches = [
    Patch { design: tree },
    Patch { design: boat },
    Patch { design: Design { ..boat, accent: :sky }, favorite: 1 },
  ]
  expect origin(patches, 1, family) == "It was cut from all new cloth."
  expect origin(patches, 2, family)
    == "It borrows its piecing, print and main color from {family.name(1)}’s."
}

test "a patch's mix-ups say which side of each it was on" {
  (game, family) = (played(1, [3, 0, 4, 4]), Family(1))
  expect confusions(game.guesses, 3, family) == ""
  expect confusions(game.guesses, 4, family)
    == "Passed over for {family.name(0)}’s. Taken for {family.name(5)}’s and {family.name(6)}’s."
  expect summary(game)
    == "You found 1 of 4 newcomers. With 7 patches, it’s big enough for a doll’s bed."
}

test "places are written as they're spoken" {
  expect [1, 2, 3, 4, 11, 12, 13, 21, 22, 101, 111].map(number => ordinal(number)).join(" ")
    == "1st 2nd 3rd 4th 11th 12th 13th 21st 22nd 101st 111th"
}
