// Deals with a challenge that arrives in the page's address.
import router
import ./cedar
import ./challenges { Challenge, read_fragment }
import ./preferences
import ./records { Record }
import ./session
import ./viewing

pub var is_link_damaged = false

// The seed of a link's quilt, if the player has given that away.
pub var given_away: Int? = none

// Its link stays in the address until the player answers, so a reload asks again.
pub var invitation: Challenge? = none

// How many links have led to a quilt. Each closes the dialogs that would hide it.
pub var links_followed = 0

task open_link {
  restart on router.url

  @invitation = none

  // `router.fragment` is already decoded, and so can't tell an & in a name from one after it.
  match read_fragment(router.url.cut('#').1 else "") {
    :no_link => {}
    :damaged => {
      @is_link_damaged = true
      @given_away = none
      clear_address()
    }
    :challenge(challenge) => {
      @is_link_damaged = false
      @given_away = none
      if receive(challenge) { finish_following(challenge) } else { @invitation = challenge }
    }
  }
}

// Has the friend join the quilt that the player is on, or else its keepsake, unless that has been
// given away. Returns false, and changes nothing, if the quilt is new to the player.
fn receive(challenge: Challenge) -> Bool {
  session.sync_chest_and_game()
  is_own = challenge.is_own(preferences.name, session.game, cedar.chest)
  match challenge.destination(session.game, cedar.chest) {
    :game => {
      if not is_own { session.join(challenge.friend) }
      viewing.put_away()
    }
    :keepsake(record) => {
      if not is_own {
        cedar.keep(Record { ..record, friends: record.friends + [challenge.friend] })
      }

      viewing.take_out(record.keepsake() else panic("it's a keepsake"))
    }
    :given_away => {}
    :new_quilt => return false
  }

  true
}

pub fn dismiss_damage() { @is_link_damaged = false }

pub fn dismiss_given_away() { @given_away = none }

// The seed of the quilt that taking this challenge would unpick.
pub fn at_stake(challenge: Challenge) -> Int? {
  if challenge.would_unpick(session.game, cedar.chest) { session.game.quilt.seed } else { none }
}

// Another tab may have moved on since the player was invited. The invitation stays if that has put
// a quilt at stake that they weren't warned of.
pub fn accept(challenge: Challenge, warned_of: Int?) {
  if not receive(challenge) {
    if at_stake(challenge) is some(seed) and warned_of != seed { return }
    session.take_up(challenge)
    viewing.put_away()
  }

  finish_following(challenge)
}

pub fn decline() { clear_address() }

fn finish_following(challenge: Challenge) {
  if challenge.destination(session.game, cedar.chest) == :given_away {
    @given_away = challenge.seed
  } else {
    @links_followed += 1
  }

  clear_address()
}

fn clear_address() {
  router.replace(Href.on_this_site(router.url.cut('#').0) else "/")
}
