import ./helpers { bo, finished_record }

test "a finished quilt is saved over once the stored chest has all of it, or it's given away" {
  (keepsake, next) = (finished_record(11, 6), Record { seed: 12 })
  saved =
    each(keepsake, Record { ..keepsake, has_gone_on: false }, Record { seed: 11, touches: [0, 0] })
  (empty, kept) = (Chest {}, Chest { quilts: [keepsake] })
  joined = Chest { quilts: [Record { ..keepsake, friends: [bo] }] }
  expect not may_save_over(saved, next, empty, kept)
    and not may_save_over(saved, next, kept, joined)
  expect may_save_over(saved, next, kept, kept) and may_save_over(saved, keepsake, empty, kept)
  expect may_save_over(saved, next, empty, Chest { gifts: [keepsake.id()] })
}

test "the friends of a quilt that gives way join its latest keepsake" {
  (latest, saved) = (finished_record(11, 7), Record { seed: 12 })
  chest = Chest { quilts: [Record { seed: 11 }, latest, finished_record(11, 6)] }
  expect settle(Record { seed: 11, friends: [bo] }, saved, [], chest)
    == Settlement { game: saved, keepsake: Record { ..latest, friends: [bo] } }
}
