// Which game is saved, since all of the tabs share room for just one.
import ./chests { Chest }
import ./records { Record, is_ended }

// By this long after a save, any tab that saved without having seen it has been heard from.
const crossing_time = 10s

// Whether `next` may take the place of the `saved` game. `stored` is the chest that's in storage,
// and `chest` has this tab's keepsakes, friends and gifts too.
pub fn may_save_over(saved: Record, next: Record, stored: Chest, chest: Chest) -> Bool {
  spec ending = Record { ..saved, has_gone_on: true }
  spec is_stored = any kept in stored.quilts { kept.is_same_point(ending) }
  spec is_given = chest.gifts.has(saved.id())

  // A finished quilt is never saved over until the chest has it or it's been given away.
  claim if result and is_ended(ending) { is_carried_on(saved, next) or is_stored or is_given }

  // Nor is the last save of a keepsake, or of its friends, that the chest has had no room for.
  claim if result and not is_carried_on(saved, next) {
    every kept in chest.quilts { not is_carried_on(saved, kept) or stored.quilts.has(kept) }
  }

  // Nothing else holds a save back.
  claim if is_carried_on(saved, next) { result }
  claim if chest == stored and (is_stored or is_given or not is_ended(ending)) { result }

  if saved.leads_to(next) { return true }
  if chest.quilts.any(kept => saved.leads_to(kept) and not stored.quilts.has(kept)) { return false }
  keepsake = saved.ending() else return true
  stored.quilts.any(kept => kept.is_same_point(keepsake)) or chest.gifts.has(saved.id())
}

// The points that a tab's latest moves have left behind. Another tab that saves the game at one of
// them has nothing newer to offer, apart from friends. `saved_at` is none until the moves are
// saved.
pub type Trail { pub readonly points: List<Record>, saved_at: Moment? }

pub fn Trail.new() -> Trail { Trail { points: [], saved_at: none } }

pub fn Trail.extend(edit self, take point: Record) {
  @points.push(point)
  @saved_at = none
}

pub fn Trail.note_save(edit self, now: Moment) { @saved_at = @saved_at else now }

pub fn Trail.note_failure(edit self) { @saved_at = none }

// A tab may have slept while its quilt was unpicked and taken up again, so old points don't count.
pub fn Trail.expire(edit self, now: Moment) {
  if @saved_at is some(moment) and now - moment > crossing_time { @points.clear() }
}

// The game to carry on with, and what the chest should take from the one that gives way.
pub data Settlement { game: Record, keepsake: Record? }

// Another tab has `saved` a game, while this one was playing `mine`. This one has `passed` through
// some points, on the way to that, which the other may not know are over.
pub fn settle(mine: Record, saved: Record, passed: [Record], chest: Chest) -> Settlement {
  // The saved game stands, unless this tab has been at that very point and has played on.
  claim result.game.is_same_point(
    if (any point in passed { point.is_same_point(saved) }) { mine } else { saved }
  )

  // Neither tab loses a finished quilt, or a friend who has a quilt to be in.
  claim keeps_ending(result, mine) and keeps_ending(result, saved)
  claim keeps_friends(result, mine, chest) and keeps_friends(result, saved, chest)

  // Nobody joins a quilt that they haven't played.
  claim every friend in result.game.friends {
    (mine.seed == result.game.seed and mine.friends.has(friend))
      or (saved.seed == result.game.seed and saved.friends.has(friend))
  }

  is_ahead = passed.any(point => point.is_same_point(saved))
  kept: read Record = if is_ahead { mine } else { saved }
  left: read Record = if is_ahead { saved } else { mine }

  // The saved friends come first, so that every tab has them in the same order.
  friends = if mine.seed == saved.seed {
    saved.friends + mine.friends.filter(friend => not saved.friends.has(friend))
  } else {
    kept.friends
  }

  Settlement { game: Record { ..kept, friends }, keepsake: keepsake_from(left, kept, chest) }
}

// What the chest takes from the game that's `left`. That's its ending, if it has one of its own.
// Otherwise it's the friends who can't join the game that's `kept`, in their quilt's latest
// keepsake.
fn keepsake_from(left: Record, kept: Record, chest: Chest) -> Record? {
  if not left.leads_to(kept) and left.ending() is some(ending) { return ending }
  if left.seed == kept.seed or left.friends.is_empty() { return none }
  latest = try chest.latest(left.seed)
  Record { ..latest, friends: latest.friends + left.friends }
}

spec fn keeps_ending(settlement: Settlement, game: Record) -> Bool {
  ending = Record { ..game, has_gone_on: true }
  not is_ended(ending) or is_carried_on(game, settlement.game) or settlement.keepsake == ending
}

spec fn keeps_friends(settlement: Settlement, game: Record, chest: Chest) -> Bool {
  every friend in game.friends {
    if game.seed == settlement.game.seed {
      settlement.game.friends.has(friend)
    } else if (any quilt in chest.quilts { quilt.seed == game.seed and is_ended(quilt) }) {
      settlement.keepsake is some(kept) and kept.seed == game.seed and kept.friends.has(friend)
    }
  }
}

spec fn is_carried_on(earlier: Record, later: Record) -> Bool {
  earlier.seed == later.seed
    and earlier.touches.size <= later.touches.size
    and every round, touched in earlier.touches { later.touches[round] == touched }
}
