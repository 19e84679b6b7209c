import ./patch_art { Fabrics }
import ./play { Play }
import ./session

view Page() {
  <main class="light">
    <Fabrics/>
    <header class="masthead"><h1>"The Newest Patch"</h1></header>
    if session.game.phase == :finished {
      <button on.click={session.start_over()}>"Begin a new quilt"</button>
    } else {
      <Play game={session.game}/>
    }
  </main>
}
