import ./helpers { is_even }

fn order_at(seed: Int, size: Int) -> List<Size> {
  var order = List<Size>()
  for _ in 0..size { order = resew(order, seed) }
  order
}

test "the newest patch lands in every place equally often" {
  for size in [4, 7, 16] {
    var counts = List.filled(size, 0)
    for seed in 0..3000 {
      counts[order_at(seed, size).find(size - 1) else panic("lost")] += 1
    }

    expect is_even(counts)
  }
}

test "where the last newcomer landed says nothing about the next" {
  var counts = List.filled(4 * 5, 0)
  for seed in 0..6000 {
    before = order_at(seed, 4).find(3) else panic("lost")
    after = order_at(seed, 5).find(4) else panic("lost")
    counts[before * 5 + after] += 1
  }

  expect is_even(counts)
}

test "the newest patch is turned each way equally often, once turning has begun" {
  var counts = List.filled(4, 0)
  for seed in 0..2000 {
    expect turns(seed, 6).all(turn => turn == :upright)
    counts[Int(turns(seed, 7)[newcomer_place(seed, 6)])] += 1
  }

  expect is_even(counts)
}

test "no two choices share their random numbers" (seed: u32) {
  var firsts = Set<u64>()
  for size in 0..50 {
    for choice in Choice.all {
      var rng = chance_for(choice, seed, size)
      firsts.add(rng.next())
    }
  }

  expect firsts.size == 50 * 4
}

// In a fair shuffle, about one patch keeps its place and about one keeps the neighbor on its right.
test "even a very large quilt is thoroughly resewn" {
  for seed in 0..20 {
    var order = order_at(seed, 20)
    for size in 20..150 {
      resewn = resew(order, seed)
      moved_to = order.map(number => resewn.find(number) else panic("lost"))
      places = List.filled_by(size, place => place)
      expect places.count(place => moved_to[place] == place) < 9
      expect places[1..].count(place => moved_to[place] == moved_to[place - 1] + 1) < 9
      order = resewn
    }
  }
}
