// The game that's being played, and the moves that the views can make in it.
import storage
import ./autosave
import ./cedar
import ./challenges { Challenge }
import ./families { Family }
import ./friends { Friend }
import ./games { Game }
import ./music_box
import ./preferences
import ./records { record_of }

const gathering_time = 450ms
const spreading_time = 600ms

pub var game = autosave.restore() else new_game()
pub live family = Family(@game.quilt.seed)

// After its third mistake a quilt is on its way to the chest, and can't be thrown away.
pub live can_unpick = @game.phase is :seeking | :answered and not @game.is_out_of_chances()

// Between rounds, the patches are gathered into a pile and then spread out again. If they slid
// straight to their new places, the one that came from nowhere would be the answer.
pub var is_gathering = false
pub live is_resewing = go_on.running

live other_tabs = storage.watch("game", on.outside_change: _ = follow_other_tabs())

pub fn new_game() -> Game { Game(Random.below(1_000_000_000)) }

pub fn touch(place: Size) {
  if @is_resewing or @game.phase != :seeking or follow_other_tabs() == :out_of_date { return }
  make_move(it => it.touch(place))
  if preferences.has_sound { music_box.answer(@game) }
}

pub action go_on() {
  skip if running

  @is_gathering = true
  await sleep(gathering_time)
  @is_gathering = false

  // A frozen tab's timers can run again before it's shown, and so before it has caught up.
  if follow_other_tabs() == :out_of_date { return }
  make_move(it => it.go_on())
  Window.focus("quilt")
  await sleep(spreading_time)
}

pub fn begin_another() {
  if follow_other_tabs() == :current { begin(new_game()) }
}

// Another tab may have finished this quilt, or begun another, while the player was being asked.
pub fn unpick(seed: Int) {
  _ = follow_other_tabs()
  if @can_unpick and @game.quilt.seed == seed { begin(new_game()) }
}

pub fn join(friend: Friend) {
  @game.join(friend)
  autosave.save(@game)
}

pub fn take_up(challenge: Challenge) {
  // A quilt with three mistakes is finished first, so that it goes into the chest.
  if @game.is_out_of_chances() {
    autosave.leave_point(@game)
    @game.go_on()
  }

  var next = Game(challenge.seed)
  next.join(challenge.friend)
  begin(next)
}

fn make_move(move: fn(edit Game)) {
  autosave.leave_point(@game)
  move(edit @game)
  autosave.save(@game)
}

// The next quilt follows on from a finished one, and takes the place of any other.
pub fn begin(next: Game) {
  if @game.phase == :finished {
    // The chest may have had no room for this quilt when it was finished, on an earlier visit.
    cedar.keep(record_of(@game))
    stop_resewing()
    make_move(it => it = next)
  } else {
    switch_to(next)
    autosave.save(@game)
  }
}

// Shows another game, without saving it.
pub fn switch_to(take other: Game) {
  stop_resewing()
  autosave.forget_points()
  @game = other
}

fn stop_resewing() {
  go_on.stop()
  @is_gathering = false
}

// Whether a move that the player has just chosen still fits the game.
type Choice = current | out_of_date

// Every move begins with this, so that it can't save over a game that it hasn't seen.
fn follow_other_tabs() -> Choice {
  match autosave.sync(@game) {
    :nothing => :current
    :erased => :out_of_date

    // A friend who joins doesn't interrupt the resewing.
    :friends(friends) => {
      @game.rejoin(friends)
      :current
    }
    :other_game(other) => {
      switch_to(other)
      :out_of_date
    }
  }
}

pub fn sync_chest_and_game() {
  cedar.sync()
  _ = follow_other_tabs()
}

// A browser may freeze a hidden tab, which then misses what the others save.
task sync_when_shown {
  loop {
    await Window.wait_for(["visibilitychange"])
    if Window.is_visible() { sync_chest_and_game() }
  }
}
