// Deals with a challenge that arrives in the page's address.
import router
import ./cedar
import ./challenges { Challenge, read_fragment }
import ./session

pub var is_link_damaged = false

// The seed of a link's quilt, if the player has given that away.
pub var given_away: Int? = none

// Its link stays in the address until the player answers, so a reload asks again.
pub var invitation: Challenge? = none

// How many links have led to a quilt. Each closes the dialogs that would hide it.
pub var links_followed = 0

task open_link {
  restart on router.url

  @invitation = none

  // `router.fragment` is already decoded, and so can't tell an & in a name from one after it.
  match read_fragment(router.url.cut('#').1 else "") {
    :no_link => {}
    :damaged => {
      @is_link_damaged = true
      @given_away = none
      clear_address()
    }
    :challenge(challenge) => {
      @is_link_damaged = false
      @given_away = none
      if session.receive(challenge) { finish_following(challenge) } else { @invitation = challenge }
    }
  }
}

pub fn dismiss_damage() { @is_link_damaged = false }

pub fn dismiss_given_away() { @given_away = none }

pub fn accept(challenge: Challenge, warned_of: Int?) {
  if session.accept(challenge, warned_of) { finish_following(challenge) }
}

pub fn decline() { clear_address() }

fn finish_following(challenge: Challenge) {
  if challenge.destination(session.game, cedar.chest) == :given_away {
    @given_away = challenge.seed
  } else {
    @links_followed += 1
  }

  clear_address()
}

fn clear_address() {
  router.replace(Href.on_this_site(router.url.cut('#').0) else "/")
}
