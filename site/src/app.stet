import ./keepsake { Keepsake }
import ./masthead { Masthead }
import ./music_box { MusicBox, Speaker }
import ./patch_art { Fabrics }
import ./play { Play }
import ./records { record_of }
import ./session

with Speaker = MusicBox {}

view Page() {
  // The tabindex lets this catch the focus when a screen and its buttons go away.
  <main class="light" tabindex="-1">
    <Fabrics/>
    <Masthead/>
    if session.taken_out is some(earlier) {
      <Keepsake key={record_of(earlier)} game={earlier}>
        <button class="primary" on.click={session.put_away()}>"Put it back in the chest"</button>
      </Keepsake>
    } else if session.game.phase == :finished {
      <Keepsake key={record_of(session.game)} game={session.game}>
        <button class="primary" on.click={session.start_over()}>"Begin a new quilt"</button>
      </Keepsake>
    } else {
      <Play game={session.game}/>
    }
  </main>
}
