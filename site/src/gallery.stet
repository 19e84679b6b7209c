// The dialog that shows what's in the cedar chest.
import widgets/dialog
import ./cedar
import ./families { Family }
import ./games { Game }
import ./quilt_art { QuiltArt }
import ./viewing
import ./wording

pub view Gallery(on.close) {
  var turned_to = 0
  live page_count = cedar.chest.page_count()

  // An open chest can lose pages, if another tab gives a keepsake away or storage is cleared.
  live page = max(0, min(@turned_to, @page_count - 1))
  live games = cedar.chest.page(@page)

  fn take_out(game: Game) {
    viewing.take_out(game)
    on.close()
  }

  <dialog.Dialog class="gallery" aria-label="The cedar chest" on.close={on.close()}>
    <header>
      <h2>"The cedar chest"</h2>
      <button on.click={on.close()}>"Close"</button>
    </header>
    if @games.is_empty() {
      <p class="hint">"It’s empty so far. Each quilt that you finish is folded away in here."</p>
    } else {
      if @page_count > 1 {
        <Pager page={@page} count={@page_count} on.turn={@turned_to = value}/>
      }
      <ul>
        for i, game in @games key i {
          <li>
            <button class="plain" on.click={take_out(game)}>
              <QuiltArt quilt={game.quilt} class="thumbnail"></QuiltArt>
              <b>{Family(game.quilt.seed).surname}</b>
              <small>"{game.quilt.size()} patches"</small>
              if not game.friends.is_empty() { <small>{wording.placing(game)}</small> }
            </button>
          </li>
        }
      </ul>
    }
  </dialog.Dialog>
}

view Pager(page: Int, count: Int, on.turn: Int) {
  // The tabindex lets this catch the focus when a button goes away at either end.
  <nav aria-label="Pages" tabindex="-1">
    if page > 0 {
      <button class="newer" on.click={on.turn(page - 1)}>"Newer"</button>
    }
    <p class="hint" role="status">"Page {page + 1} of {count}"</p>
    if page < count - 1 {
      <button class="older" on.click={on.turn(page + 1)}>"Older"</button>
    }
  </nav>
}
