// What the page says about a link that has just been opened.
import widgets/dialog
import ./inbox

pub view Notices() {
  if inbox.is_link_damaged {
    <dialog.Dialog class="notice" aria-label="A damaged link" on.close={inbox.dismiss_damage()}>
      <h2>"This link is damaged"</h2>
      <p>"Nothing has changed. Ask your friend to send it again."</p>
      <footer><button class="primary" on.click={inbox.dismiss_damage()}>"Close"</button></footer>
    </dialog.Dialog>
  }
}
