// The game that's being played, and the moves that the views can make in it.
import ./families { Family }
import ./games { Game }

const gathering_time = 450ms
const spreading_time = 600ms

pub var game = new_game()
pub live family = Family(@game.quilt.seed)

// Between rounds, the patches are gathered into a pile and then spread out again. If they slid
// straight to their new places, the one that came from nowhere would be the answer.
pub var is_gathering = false
pub live is_resewing = go_on.running

fn new_game() -> Game { Game(Random.below(1_000_000_000)) }

pub fn touch(place: Size) {
  if not @is_resewing { @game.touch(place) }
}

pub action go_on() {
  skip if running

  @is_gathering = true
  await sleep(gathering_time)
  @game.go_on()
  @is_gathering = false
  Window.focus("quilt")
  await sleep(spreading_time)
}

pub fn start_over() {
  go_on.stop()
  @is_gathering = false
  @game = new_game()
}
