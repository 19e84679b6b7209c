// The dialog that shows what's in the cedar chest.
import widgets/dialog
import ./chests { capacity }
import ./families { Family }
import ./games { Game }
import ./quilt_art { QuiltArt }
import ./session

pub view Gallery(on.close) {
  live games = session.chest.keepsakes()

  fn take_out(game: Game) {
    session.show(game)
    on.close()
  }

  <dialog.Dialog class="gallery" aria-label="The cedar chest" on.close={on.close()}>
    <header>
      <h2>"The cedar chest"</h2>
      <button on.click={on.close()}>"Close"</button>
    </header>
    if @games.is_empty() {
      <p class="hint">"It’s empty so far. Each quilt that you finish is folded away in here."</p>
    } else {
      <p class="hint">"It holds {capacity} keepsakes. When it’s full, the smallest makes room."</p>
      <ul>
        for i, game in @games key i {
          <li>
            <button class="plain" on.click={take_out(game)}>
              <QuiltArt quilt={game.quilt} class="thumbnail"></QuiltArt>
              <b>{Family(game.quilt.seed).surname}</b>
              <small>"{game.quilt.size()} patches"</small>
            </button>
          </li>
        }
      </ul>
    }
  </dialog.Dialog>
}
