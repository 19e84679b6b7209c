fn grown(seed: Int, size: Int) -> Quilt {
  var quilt = Quilt(seed)
  for _ in 0..size {
    if not quilt.grow() { panic("the designs ran out") }
  }

  quilt
}

test "a quilt grows by one patch at a time, and shows each of them once" (seed: u32) {
  quilt = grown(seed, 18)
  expect quilt.order.sorted() == List.filled_by(18, number => number)
  expect quilt.patches[..17] == grown(seed, 17).patches
}

test "another seed makes another quilt" { expect grown(1, 4).patches != grown(2, 4).patches }
