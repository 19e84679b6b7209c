// What the page says about a link that has just been opened.
import widgets/dialog
import ./challenges { Challenge }
import ./families { Family }
import ./inbox
import ./scores { found_by }

pub view Notices() {
  if inbox.invitation is some(challenge) { <Invitation key={challenge} challenge={challenge}/> }
  if inbox.is_link_damaged {
    <dialog.Dialog class="notice" aria-label="A damaged link" on.close={inbox.dismiss_damage()}>
      <h2>"This link is damaged"</h2>
      <p>"Nothing has changed. Ask your friend to send it again."</p>
      <footer><button class="primary" on.click={inbox.dismiss_damage()}>"Close"</button></footer>
    </dialog.Dialog>
  }
  if inbox.given_away is some(seed) {
    <GivenAway seed={seed} on.close={inbox.dismiss_given_away()}/>
  }
}

view GivenAway(seed: Int, on.close) {
  <dialog.Dialog class="notice" aria-label="A quilt that you gave away" on.close={on.close()}>
    <h2>"You gave the {Family(seed).surname} quilt away"</h2>
    <p>"Nothing has changed. A quilt that you’ve finished can’t be played again."</p>
    <footer><button class="primary" on.click={on.close()}>"Close"</button></footer>
  </dialog.Dialog>
}

view Invitation(challenge: Challenge) {
  live found = found_by(challenge.friend.touches).with_noun("newcomer", "newcomers")

  at_stake = inbox.at_stake(challenge)

  <dialog.AlertDialog
    class="notice"
    aria-label="A challenge"
    aria-describedby="invitation"
    on.close={inbox.decline()}
  >
    <h2>"A challenge"</h2>
    <div id="invitation" aria-live="polite">
      <p>
        <bdi>{challenge.friend.name}</bdi>
        " found {@found} in the {Family(challenge.seed).surname} quilt. Can you find more?"
      </p>
      if at_stake is some(seed) {
        <p class="at-stake">
          "If you take it, the {Family(seed).surname} quilt will be unpicked, "
          "and won’t become a keepsake."
        </p>
      }
    </div>
    <footer>
      <button on.click={inbox.decline()}>"Not now"</button>
      <button class="primary" on.click={inbox.accept(challenge, at_stake)}>
        "Take the challenge"
      </button>
    </footer>
  </dialog.AlertDialog>
}
