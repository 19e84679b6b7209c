test "every block shows enough of its print and its accent to be recognized" {
  for block in Block.all {
    layers = block.layers(:upright, 20)
    expect layers.count(layer => layer == :printed) >= layers.size / 4
    expect layers.count(layer => layer == :plain) >= layers.size / 10
  }
}

fn percent_different(a: [Layer], b: [Layer]) -> Int {
  100 * List.filled_by(a.size, i => i).count(i => a[i] != b[i]) / a.size
}

test "any two blocks differ over a fifth of the patch, however one is turned" {
  upright = Block.all.map(block => block.layers(:upright, 20))
  var too_alike = List<(Block, Block)>()
  for i, block in Block.all {
    for turn in Turn.all {
      turned = block.layers(turn, 20)
      for j in 0..i {
        if percent_different(turned, upright[j]) < 20 { too_alike.push((block, Block.all[j])) }
      }
    }
  }

  expect too_alike == []
}

test "a schoolhouse that's turned over has its roof at the bottom" {
  house = Block.schoolhouse.piecing()
  expect house.layer_at((60, 25)) == :plain
  expect house.turned(:over).layer_at((60, 95)) == :plain
  expect house.turned(:over).layer_at((60, 25)) == :muslin
}
