// Gives a keepsake away, and stops showing one that any tab has given away.
import ./autosave
import ./cedar
import ./games { Game }
import ./records { record_of }
import ./session
import ./viewing

pub fn give_away(keepsake: Game) {
  session.sync_chest_and_game()
  gift = record_of(keepsake).id()
  cedar.add(it => it.give_away(gift))
  viewing.put_away()
  if is_given_away(session.game) {
    session.begin(session.new_game())
  } else {
    // The save that's still there may be of this keepsake's game.
    autosave.retry(session.game)
  }
}

fn is_given_away(game: Game) -> Bool { cedar.chest.gifts.has(record_of(game).id()) }

task put_away_gift {
  run while viewing.taken_out is some(keepsake) and is_given_away(keepsake)

  viewing.put_away()
}

// The tab that gave this game away saves the next one, so this doesn't. If that save hasn't come,
// the quilt that's begun here stands in for it.
task leave_gift {
  run while is_given_away(session.game)

  session.switch_to(session.new_game())
}
