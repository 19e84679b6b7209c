import widgets/dialog
import ./autosave
import ./cedar
import ./chests { Chest }
import ./games { Game, Guess }

// Its tasks run before those of inbox, so no link joins a game that was given away.
import ./giving
import ./inbox
import ./keepsake { Keepsake }
import ./masthead { Masthead }
import ./music_box { MusicBox, Speaker }
import ./notices { Notices }
import ./patch_art { Fabrics }
import ./play { Play }
import ./preferences
import ./presses
import ./saves
import ./session
import ./viewing

with Speaker = MusicBox {}

// No keepsake is given away until the player has said yes.
claim before giving.give_away(_) { dialog.confirm returned true }
claim never uses Chest.give_away except [giving.give_away]

// No game is saved over a keepsake's only copy.
claim before autosave.write(record) { saves.may_save_over(next: record) returned true }

claim never uses Storage.set except [
  autosave.write,
  cedar.save,
  preferences.toggle_sound,
  preferences.toggle_color_names,
  preferences.remember_name,
]

// Only the first press of a burst can guess or go on.
claim before session.touch(_) { presses.Click.is_first returned true }
claim before session.go_on() { presses.Click.is_first returned true }
claim before session.begin_another() { presses.Click.is_first returned true }

view Page() {
  // The tabindex lets this catch the focus when a screen and its buttons go away.
  <main class="light" tabindex="-1">
    <Fabrics/>
    <Masthead key={inbox.links_followed}/>
    if viewing.taken_out is some(earlier) {
      <Keepsake key={key_of(earlier)} game={earlier}>
        <button class="primary" on.click={viewing.put_away()}>"Put it back in the chest"</button>
      </Keepsake>
    } else if session.game.phase == :finished {
      <Keepsake key={key_of(session.game)} game={session.game}>
        <button
          class="primary"
          on.click={if presses.consume(event).is_first() { session.begin_another() }}
        >
          "Begin a new quilt"
        </button>
      </Keepsake>
    } else {
      <Play game={session.game}/>
    }
    <Notices/>
  </main>
}

// A keepsake's screen starts afresh for another game or a link, but not for another tab's friend.
fn key_of(game: Game) -> (Int, List<Guess>, Int) {
  (game.quilt.seed, game.guesses, inbox.links_followed)
}
