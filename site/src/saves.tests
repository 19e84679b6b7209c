import ./helpers { bo, finished_record }

test "a finished quilt is saved over once the stored chest has all of it, or it's given away" {
  (keepsake, next) = (finished_record(11, 6), Record { seed: 12 })
  saved =
    each(keepsake, Record { ..keepsake, has_gone_on: false }, Record { seed: 11, touches: [0, 0] })
  (empty, kept) = (Chest {}, Chest { quilts: [keepsake] })
  joined = Chest { quilts: [Record { ..keepsake, friends: [bo] }] }
  expect not may_save_over(saved, next, empty, kept)
    and not may_save_over(saved, next, kept, joined)
  expect may_save_over(saved, next, kept, kept) and may_save_over(saved, keepsake, empty, kept)
  expect may_save_over(saved, next, empty, Chest { gifts: [keepsake.id()] })
}

test "the friends of a quilt that gives way join its latest keepsake" {
  (latest, saved) = (finished_record(11, 7), Record { seed: 12 })
  chest = Chest { quilts: [Record { seed: 11 }, latest, finished_record(11, 6)] }
  expect settle(Record { seed: 11, friends: [bo] }, saved, [], chest)
    == Settlement { game: saved, keepsake: Record { ..latest, friends: [bo] } }
}

test "a trail lasts for ten seconds after its moves are first saved, and for as long as they aren't" {
  (start, point) = (Clock.now(), Record { seed: 11 })
  var trail = Trail()
  trail.extend(point)
  trail.note_save(start)
  trail.note_failure()
  trail.expire(start + 60s)
  for later in [60s, 65s] { trail.note_save(start + later) }
  trail.expire(start + 70s)
  expect trail.points == [point]
  trail.expire(start + 70s + 1ms)
  expect trail.points == []
}
