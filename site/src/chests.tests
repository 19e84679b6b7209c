import ./helpers { ann, bo, cy, finished_record }

test "the chest keeps every quilt, latest first, and takes no quilt twice" {
  var chest = Chest {}
  for seed, size in [23, 12, 8, 12, 8, 12, 12, 12, 12, 12, 12, 12, 6] {
    chest.keep(finished_record(seed, size))
  }

  chest.keep(finished_record(12, 6))
  expect chest.quilts.map(kept => kept.seed) == [12, 11, 10, 9, 8, 7, 6, 5, 4, 3, 2, 1, 0]
}

test "a record that isn't a keepsake takes no place on a page" {
  (count, sizes) = each((0, List<Int>()), (1, [1]), (12, [12]), (13, [12, 1]), (24, [12, 12]))
  chest = Chest {
    quilts: [Record { seed: 0 }] + List
      .filled_by(count, seed => seed)
      .flat_map(seed => [finished_record(seed, 6), Record { seed }]),
  }

  expect List.filled_by(chest.page_count(), number => Int(chest.page(number).size)) == sizes
}

test "a quilt that's kept again stays in its place, with the friends of both copies" {
  (latest, quilt) = (finished_record(1, 6), finished_record(11, 6))
  var chest = Chest { quilts: [latest, Record { ..quilt, friends: [bo, ann] }] }
  chest.keep(Record { ..quilt, friends: [cy, bo] })
  expect chest.quilts == [latest, Record { ..quilt, friends: [bo, ann, cy] }]
}
