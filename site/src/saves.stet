// Which game is saved, since all of the tabs share room for just one.
import ./chests { Chest, gift_of }
import ./records { Record, is_ended }

// Whether `next` may take the place of the `saved` game. `stored` is the chest that's in storage,
// and `chest` has this tab's keepsakes, friends and gifts too.
pub fn may_save_over(saved: Record, next: Record, stored: Chest, chest: Chest) -> Bool {
  spec ending = Record { ..saved, has_gone_on: true }
  spec is_stored = any kept in stored.quilts { kept.is_same_game(ending) }
  spec is_given = chest.gifts.has(gift_of(saved))

  // A finished quilt is never saved over until the chest has it or it's been given away.
  claim if result and is_ended(ending) { is_carried_on(saved, next) or is_stored or is_given }

  // Nor is the last save of a keepsake, or of its friends, that the chest has had no room for.
  claim if result and not is_carried_on(saved, next) {
    every kept in chest.quilts { not is_carried_on(saved, kept) or stored.quilts.has(kept) }
  }

  // Nothing else holds a save back.
  claim if is_carried_on(saved, next) { result }
  claim if chest == stored and (is_stored or is_given or not is_ended(ending)) { result }

  if saved.leads_to(next) { return true }
  if chest.quilts.any(kept => saved.leads_to(kept) and not stored.quilts.has(kept)) { return false }
  keepsake = saved.ending() else return true
  stored.quilts.any(kept => kept.is_same_game(keepsake)) or chest.gifts.has(gift_of(saved))
}

spec fn is_carried_on(earlier: Record, later: Record) -> Bool {
  earlier.seed == later.seed
    and earlier.touches.size <= later.touches.size
    and every round, touched in earlier.touches { later.touches[round] == touched }
}
