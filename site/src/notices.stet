// What the page says about a link that has just been opened.
import widgets/dialog
import ./challenges { Challenge }
import ./families { Family }
import ./inbox
import ./scores { found_by }

pub view Notices() {
  notice = inbox.notice else return

  match notice {
    :damaged => <Refusal
      label="A damaged link"
      title="This link is damaged"
      detail="Ask your friend to send it again."
    />
    :given_away(seed) => <Refusal
      label="A quilt that you gave away"
      title="You gave the {Family(seed).surname} quilt away"
      detail="A quilt that you’ve finished can’t be played again."
    />
    :invitation(challenge) => <Invitation key={challenge} challenge={challenge}/>
  }
}

view Refusal(label: Str, title: Str, detail: Str) {
  <dialog.Dialog class="notice" aria-label={label} on.close={inbox.dismiss()}>
    <h2>{title}</h2>
    <p>"Nothing has changed. {detail}"</p>
    <footer><button class="primary" on.click={inbox.dismiss()}>"Close"</button></footer>
  </dialog.Dialog>
}

view Invitation(challenge: Challenge) {
  live found = found_by(challenge.friend.touches).with_noun("newcomer", "newcomers")

  at_stake = inbox.at_stake(challenge)

  <dialog.AlertDialog
    class="notice"
    aria-label="A challenge"
    aria-describedby="invitation"
    on.close={inbox.decline()}
  >
    <h2>"A challenge"</h2>
    <div id="invitation" aria-live="polite">
      <p>
        <bdi>{challenge.friend.name}</bdi>
        " found {@found} in the {Family(challenge.seed).surname} quilt. Can you find more?"
      </p>
      if at_stake is some(seed) {
        <p class="at-stake">
          "If you take it, the {Family(seed).surname} quilt will be unpicked, "
          "and won’t become a keepsake."
        </p>
      }
    </div>
    <footer>
      <button on.click={inbox.decline()}>"Not now"</button>
      <button class="primary" on.click={inbox.accept(challenge, at_stake)}>
        "Take the challenge"
      </button>
    </footer>
  </dialog.AlertDialog>
}
