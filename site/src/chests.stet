// The cedar chest, where finished quilts are kept.
import json { Json }
import ./friends { admit }
import ./games { Game }
import ./records { GameId, Record, is_ended, record_of }

const page_size = 12

// The latest quilt is first. This is read from storage, so a record may not be of a finished game.
// The `gifts` were given away. Another tab or an old save may still have one, so it's remembered.
pub data Chest { quilts: List<Record> = [], gifts: List<GameId> = [] }
pub Chest is Json

// A chest's two lists, whose items haven't been read yet. Damage to one doesn't cost the other.
data Bundle is Json { quilts: List<json.RawJson> = [] }
data GiftBundle is Json { gifts: List<json.RawJson> = [] }

// Leaves out the malformed records. Returns none if the text isn't a list of quilts at all.
pub fn salvage(text: Str) -> Chest? {
  bundle = try json.try_decode<Bundle>(text)
  gift_bundle = json.try_decode<GiftBundle>(text) else GiftBundle {}
  Chest {
    quilts: bundle.quilts.filter_map(quilt => json.try_decode<Record>(quilt.text())),
    gifts: gift_bundle.gifts.filter_map(gift => json.try_decode<GameId>(gift.text())),
  }
}

// The records that can be taken out as finished games.
fn Chest.keepsakes(self) -> List<Record> {
  claim result == @quilts.filter(record => is_ended(record))

  @quilts.filter(record => record.is_keepsake())
}

pub fn Chest.page_count(self) -> Size {
  // Every keepsake has a page, and no page is empty.
  claim 12 * (result - 1) < @keepsakes().size <= 12 * result

  @keepsakes().size.ceil_div(page_size)
}

// Page 0 has the latest twelve keepsakes.
pub fn Chest.page(self, number: Size) -> List<Game> {
  claim result.size == min(12, max(0, @keepsakes().size - 12 * number))
  claim every i, game in result { @keepsakes()[12 * number + i].keepsake() == game }
  claim every game in result { game.phase == :finished }

  records = @keepsakes()
  from = min(number * page_size, records.size)
  records[from..min(from + page_size, records.size)].map(
    record => record.keepsake() else panic("it's a keepsake")
  )
}

// A record that can't be shown would take up room in storage.
pub fn Chest.tidy(edit self) {
  claim @quilts == (old @quilts).filter(record => is_ended(record)) and @gifts == old @gifts

  @quilts = @keepsakes()
}

// The first keepsake of this quilt that went into the chest.
pub fn Chest.earliest(self, seed: Int) -> Record? {
  claim (result is none) == (every kept in @quilts { kept.seed != seed or not is_ended(kept) })
  claim if result is some(record) {
    record.seed == seed and is_ended(record) and any i, kept in @quilts {
      kept == record
        and every older in @quilts[i + 1..] { older.seed != seed or not is_ended(older) }
    }
  }

  @quilts[try @quilts.find_last_where(kept => kept.is_keepsake_of(seed))]
}

// The last keepsake of this quilt that went into the chest.
pub fn Chest.latest(self, seed: Int) -> Record? {
  claim (result is none) == (every kept in @quilts { kept.seed != seed or not is_ended(kept) })
  claim if result is some(record) {
    record.seed == seed and is_ended(record) and any i, kept in @quilts {
      kept == record and every newer in @quilts[..i] { newer.seed != seed or not is_ended(newer) }
    }
  }

  @quilts[try @quilts.find_where(kept => kept.is_keepsake_of(seed))]
}

// A keepsake that was taken out, with any friends who have joined it in the chest since. They're in
// the chest's order, which every tab shares.
pub fn Chest.with_new_friends(self, take keepsake: Game) -> Game {
  place = @place_of(record_of(keepsake)) else return keepsake
  keepsake.rejoin(@quilts[place].friends + keepsake.friends)
  keepsake
}

// Where this game is kept, whoever has joined it.
fn Chest.place_of(self, quilt: Record) -> Size? {
  @quilts.find_last_where(kept => kept.is_same_point(quilt))
}

// A quilt that's in the chest already keeps its place, and gains any friends that it lacked.
pub fn Chest.keep(edit self, quilt: Record) {
  // A quilt that was given away doesn't come back, and isn't forgotten.
  spec is_gift = old @gifts.has(quilt.id())
  claim @gifts == old @gifts
  claim every game: GameId {
    if is_gone(old self, game) { is_gone(self, game) }
  }

  // No other is turned away, and nor are its friends.
  claim is_gift or any kept in @quilts { holds_all_of(kept, quilt) }

  // No earlier quilt or friend is lost, none is doubled or moved, and no other game is changed.
  spec before = old @quilts
  claim if is_gift {
    @quilts == before
  } else if before.any(kept => kept.is_same_point(quilt)) {
    @quilts.size == before.size and every i, kept in @quilts {
      holds_all_of(kept, before[i]) and (kept == before[i] or kept.is_same_point(quilt))
    }
  } else {
    @quilts == [quilt] + before
  }

  // Nobody joins but this quilt's friends.
  claim if @quilts.size == before.size {
    every i, kept in @quilts {
      every friend in kept.friends { before[i].friends.has(friend) or quilt.friends.has(friend) }
    }
  }

  if @gifts.has(quilt.id()) { return }

  // Two tabs can finish the same game.
  place = @place_of(quilt) else return @quilts.insert(0, quilt)
  for friend in quilt.friends { admit(edit @quilts[place].friends, friend) }
}

pub fn Chest.give_away(edit self, gift: GameId) {
  // Just that game goes. The others keep their order and their friends.
  claim @quilts
    == (old @quilts).filter(kept => kept.seed != gift.seed or kept.touches != gift.touches)

  // It's remembered along with the earlier gifts, and no other game is taken for one.
  claim every other: GameId {
    @gifts.has(other) == (other == gift or old @gifts.has(other))
  }

  claim is_gone(self, gift)

  @quilts.retain(kept => kept.id() != gift)
  if not @gifts.has(gift) { @gifts.push(gift) }
}

// The chest with another's keepsakes, friends and gifts too. Any new keepsakes come first.
pub fn Chest.including(self, other: Chest) -> Chest {
  claim every gift: GameId {
    result.gifts.has(gift) == (@gifts.has(gift) or other.gifts.has(gift))
  }

  // Neither loses a keepsake or a friend, unless it has been given away.
  claim every quilt in @quilts { is_accounted_for(result, quilt) }
  claim every quilt in other.quilts { is_accounted_for(result, quilt) }

  // What either has given away stays gone.
  claim every game: GameId {
    if is_gone(self, game) or other.gifts.has(game) { is_gone(result, game) }
  }

  var both = @without(other.gifts)
  for quilt in reverse other.quilts {
    spec before = both
    both.keep(quilt)
    prove every earlier: Record {
      if is_accounted_for(before, earlier) { is_accounted_for(both, earlier) }
    }
  }

  both
}

// The chest as it would be after these gifts.
fn Chest.without(self, gifts: [GameId]) -> Chest {
  claim result.quilts == @quilts.filter(kept => not gifts.has(kept.id()))
  claim every gift: GameId {
    result.gifts.has(gift) == (@gifts.has(gift) or gifts.has(gift))
  }

  Chest {
    quilts: @quilts.filter(kept => not gifts.has(kept.id())),
    gifts: @gifts + gifts.filter(gift => not @gifts.has(gift)),
  }
}

// The chest has given this game away, and has no copy of it, whoever has joined.
spec fn is_gone(chest: Chest, game: GameId) -> Bool {
  chest.gifts.has(game)
    and every kept in chest.quilts { kept.seed != game.seed or kept.touches != game.touches }
}

spec fn is_accounted_for(chest: Chest, quilt: Record) -> Bool {
  chest.gifts.has(quilt.id()) or any kept in chest.quilts { holds_all_of(kept, quilt) }
}

spec fn holds_all_of(kept: Record, quilt: Record) -> Bool {
  kept.seed == quilt.seed
    and kept.touches == quilt.touches
    and kept.has_gone_on == quilt.has_gone_on
    and every friend in quilt.friends { kept.friends.has(friend) or not friend.is_sound() }
}
