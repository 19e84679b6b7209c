// The dialog that makes a link to challenge a friend.
import browser
import widgets/dialog
import ./challenges { challenge_from }
import ./friends { longest_name, name_from }
import ./games { Game }
import ./preferences

pub view Sending(game: Game, on.close) {
  var settled_name = preferences.name
  var typed = preferences.name
  var page = window.origin + Window.address().cut('#').0
  var notice = ""
  live link = name_from(@typed).map(name => "{@page}#{challenge_from(game, name).fragment()}")

  // Rubbing a name out goes back to the last that was typed in full, and not to its first letter.
  fn rename(text: Str) {
    @typed = text
    @notice = ""
    preferences.remember_name(name_from(text) else @settled_name)
  }

  action copy_link() {
    skip if running

    is_copied = await Clipboard.write(@link else return)
    @notice = if is_copied {
      "Copied."
    } else {
      "Couldn’t copy it. Select the link, and copy that."
    }
  }

  <dialog.Dialog class="sending" aria-label="Send a challenge" on.close={on.close()}>
    <h2>"Send a challenge"</h2>
    <p>"Whoever opens your link can play this same quilt, and compare their game with yours."</p>
    <label>
      "Your name"
      <input
        autofocus
        autocomplete="nickname"
        value={@typed}
        on.input={rename(value)}
        on.change={@settled_name = preferences.name}
      />
    </label>
    if @link is some(link) {
      <label>"Link" <textarea readonly value={link}></textarea></label>
    } else {
      <p class="hint">"Give a name of 1 to {longest_name} characters to get your link."</p>
    }
    <footer>
      <p role="status">{@notice}</p>
      if @link is not none {
        <button class="primary" on.click={copy_link()}>"Copy"</button>
      }
      <button on.click={on.close()}>"Close"</button>
    </footer>
  </dialog.Dialog>
}
