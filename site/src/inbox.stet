// Deals with a challenge that arrives in the page's address.
import router
import ./cedar
import ./challenges { Challenge, read_fragment }
import ./preferences
import ./records { Record }
import ./session
import ./viewing

// `given_away` has the seed of the link's quilt. An invitation's link stays in the address until
// the player answers, so a reload asks again.
pub type Notice = damaged | given_away(seed: Int) | invitation(Challenge)

// What the page has to say about the latest link.
pub var notice: Notice? = none

// How many links have led to a quilt. Each closes the dialogs that would hide it.
pub var links_followed = 0

task open_link {
  restart on router.url

  // `router.fragment` is already decoded, and so can't tell an & in a name from one after it.
  match read_fragment(router.url.cut('#').1 else "") {
    :no_link => if @notice is some(:invitation(_)) { dismiss() }
    :damaged => refuse(:damaged)
    :challenge(challenge) => follow(challenge)
  }
}

// Has the friend join the quilt that the player is on, or else its keepsake, unless that has been
// given away. If the quilt is new to the player, they're invited.
fn follow(challenge: Challenge) {
  session.sync_chest_and_game()
  is_own = challenge.is_own(preferences.name, session.game, cedar.chest)
  match challenge.destination(session.game, cedar.chest) {
    :game => {
      if not is_own { session.join(challenge.friend) }
      viewing.put_away()
      arrive()
    }
    :keepsake(record) => {
      if not is_own {
        cedar.keep(Record { ..record, friends: record.friends + [challenge.friend] })
      }

      viewing.take_out(record.keepsake() else panic("it's a keepsake"))
      arrive()
    }
    :given_away => refuse(:given_away(challenge.seed))
    :new_quilt => @notice = :invitation(challenge)
  }
}

// The seed of the quilt that taking this challenge would unpick.
pub fn at_stake(challenge: Challenge) -> Int? {
  if challenge.would_unpick(session.game, cedar.chest) { session.game.quilt.seed } else { none }
}

pub fn accept(challenge: Challenge, warned_of: Int?) {
  // Another tab may have moved on since the player was invited. The link may lead elsewhere now, or
  // put a quilt at stake that they weren't warned of.
  follow(challenge)
  if @notice is not some(:invitation(_)) { return }
  if at_stake(challenge) is some(seed) and warned_of != seed { return }
  session.take_up(challenge)
  viewing.put_away()
  arrive()
}

pub fn decline() { clear_address() }

pub fn dismiss() { @notice = none }

// The link's quilt is on the screen.
fn arrive() {
  @notice = none
  @links_followed += 1
  clear_address()
}

fn refuse(why: Notice) {
  @notice = why
  clear_address()
}

fn clear_address() {
  router.replace(Href.on_this_site(router.url.cut('#').0) else "/")
}
