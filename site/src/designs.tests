const boat = Design { block: :sailboat, print: :dots, dye: :indigo, accent: :yellow }
const tree = Design { block: :pine_tree, print: :gingham, dye: :green, accent: :sky }

test "borrowing takes just the features that are asked for" {
  for feature in Feature.all {
    mixed = boat.borrowing([feature], tree)
    expect mixed.shares(feature, tree) and not mixed.shares(feature, boat)
    expect mixed.likeness(tree) == 1 and mixed.likeness(boat) == 3
  }
}

test "a description names all four features" {
  expect boat.description() == "Sailboat in indigo dots with yellow"
}
