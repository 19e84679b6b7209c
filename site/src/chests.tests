import ./helpers { ann, bo, cy, finished_record }

test "the chest keeps every quilt, latest first, and takes no quilt twice" {
  var chest = Chest {}
  for seed, size in [23, 12, 8, 12, 8, 12, 12, 12, 12, 12, 12, 12, 6] {
    chest.keep(finished_record(seed, size))
  }

  chest.keep(finished_record(12, 6))
  expect chest.quilts.map(kept => kept.seed) == [12, 11, 10, 9, 8, 7, 6, 5, 4, 3, 2, 1, 0]
}

test "a record that isn't a keepsake takes no place on a page" {
  (count, sizes) = each((0, List<Int>()), (1, [1]), (12, [12]), (13, [12, 1]), (24, [12, 12]))
  chest = Chest {
    quilts: [Record { seed: 0 }] + List
      .filled_by(count, seed => seed)
      .flat_map(seed => [finished_record(seed, 6), Record { seed }]),
  }

  expect List.filled_by(chest.page_count(), number => Int(chest.page(number).size)) == sizes
}

test "a quilt that's kept again stays in its place, with the friends of both copies" {
  (latest, quilt) = (finished_record(1, 6), finished_record(11, 6))
  var chest = Chest { quilts: [latest, Record { ..quilt, friends: [bo, ann] }] }
  chest.keep(Record { ..quilt, friends: [cy, bo] })
  expect chest.quilts == [latest, Record { ..quilt, friends: [bo, ann, cy] }]
}

test "only the game that's given away goes, and the others keep their order and their friends" {
  quilts = [
    Record { ..finished_record(11, 7), friends: [bo] },
    Record { ..finished_record(11, 6), friends: [ann, cy] },
    finished_record(12, 6),
  ]
  (place, left) = each((0, [1, 2]), (1, [0, 2]), (2, [0, 1]))
  var chest = Chest { quilts }
  chest.give_away(Record { ..quilts[place], friends: [] }.id())
  expect chest.quilts == left.map(i => quilts[i])
}

test "the chest won't take back a game that was given away, but takes another of the same quilt" {
  (given, other) = (finished_record(11, 6), finished_record(11, 7))
  var chest = Chest { quilts: if each(true, false) { [given] } else { [] } }
  for _ in 0..2 { chest.give_away(given.id()) }
  chest.tidy()
  for quilt in [given, Record { ..given, friends: [bo] }, other] { chest.keep(quilt) }
  expect chest == Chest { quilts: [other], gifts: [GameId { seed: 11, touches: [0, 0, 0] }] }
}

test "a chest that was saved before there were gifts opens with none" {
  expect json.decode<Chest>(`{"quilts":[{"seed":1,"touches":[0,0,0],"has_gone_on":true}]}`)
    == Chest { quilts: [finished_record(1, 6)] }
}

test "damage costs no sound gift, and damaged gifts cost no keepsake" {
  quilt = finished_record(1, 6)
  (gifts, sound) = each<(Text, List<GameId>)>(
    (`[7,{"seed":2,"touches":[0,0,0]},{"seed":3}]`, [GameId { seed: 2, touches: [0, 0, 0] }]),
    ("7", []),
  )
  expect salvage("\{\"quilts\":[null,{json.encode(quilt)}],\"gifts\":{gifts}}")
    == Chest { quilts: [quilt], gifts: sound }
}
