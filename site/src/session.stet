// The game that's being played, and the moves that the views can make in it.
import storage
import ./autosave
import ./cedar
import ./music_box
import ./preferences
import ./records { Record, record_of }
import ./challenges { Challenge }
import ./families { Family }
import ./games { Game }

const gathering_time = 450ms
const spreading_time = 600ms

pub var game = autosave.restore() else new_game()
pub live family = Family(@game.quilt.seed)

// After its third mistake a quilt is on its way to the chest, and can't be thrown away.
pub live can_unpick = @game.phase is :seeking | :answered and not @game.is_out_of_chances()

// An earlier keepsake, which is shown in place of the game until it's put away.
var as_taken_out: Game? = none
pub live taken_out = @as_taken_out.map(keepsake => cedar.chest.with_new_friends(keepsake))

// Between rounds, the patches are gathered into a pile and then spread out again. If they slid
// straight to their new places, the one that came from nowhere would be the answer.
pub var is_gathering = false
pub live is_resewing = go_on.running

live other_tabs = storage.watch("game", on.outside_change: _ = follow_other_tabs())

fn new_game() -> Game { Game(Random.below(1_000_000_000)) }

pub fn touch(place: Size) {
  if @is_resewing or @game.phase != :seeking or follow_other_tabs() == :out_of_date { return }
  make_move(it => it.touch(place))
  if preferences.has_sound { music_box.answer(@game) }
}

pub action go_on() {
  skip if running

  @is_gathering = true
  await sleep(gathering_time)
  @is_gathering = false

  // A frozen tab's timers can run again before it's shown, and so before it has caught up.
  if follow_other_tabs() == :out_of_date { return }
  make_move(it => it.go_on())
  Window.focus("quilt")
  await sleep(spreading_time)
}

pub fn begin_another() {
  if follow_other_tabs() == :current { begin(new_game()) }
}

// Another tab may have finished this quilt, or begun another, while the player was being asked.
pub fn unpick(seed: Int) {
  _ = follow_other_tabs()
  if @can_unpick and @game.quilt.seed == seed { begin(new_game()) }
}

// Has the friend join the quilt that the player is on, or else its keepsake, unless that has been
// given away. Returns false, and changes nothing, if the quilt is new to the player.
pub fn receive(challenge: Challenge) -> Bool {
  sync_chest_and_game()
  is_own = challenge.is_own(preferences.name, @game, cedar.chest)
  match challenge.destination(@game, cedar.chest) {
    :game => {
      if not is_own {
        @game.join(challenge.friend)
        autosave.save(@game)
      }

      put_away()
    }
    :keepsake(record) => {
      if not is_own {
        cedar.keep(Record { ..record, friends: record.friends + [challenge.friend] })
      }

      show(record.keepsake() else panic("it's a keepsake"))
    }
    :given_away => {}
    :new_quilt => return false
  }

  true
}

// The seed of the quilt that taking this challenge would unpick.
pub fn at_stake(challenge: Challenge) -> Int? {
  if challenge.would_unpick(@game, cedar.chest) { @game.quilt.seed } else { none }
}

// Another tab may have moved on since the player was invited. Returns false, and changes nothing,
// if that has put a quilt at stake that they weren't warned of.
pub fn accept(challenge: Challenge, warned_of: Int?) -> Bool {
  if receive(challenge) { return true }
  if at_stake(challenge) is some(seed) and warned_of != seed { return false }
  if @game.is_out_of_chances() {
    autosave.leave_point(@game)
    @game.go_on()
  }

  var next = Game(challenge.seed)
  next.join(challenge.friend)
  begin(next)
  true
}

pub fn show(take keepsake: Game) {
  @as_taken_out = if is_current(keepsake) { none } else { keepsake }
}

pub fn put_away() { @as_taken_out = none }

pub fn give_away(keepsake: Game) {
  sync_chest_and_game()
  gift = record_of(keepsake).id()
  cedar.add(it => it.give_away(gift))
  put_away()
  if is_given_away(@game) {
    begin(new_game())
  } else {
    // The save that's still there may be of this keepsake's game.
    autosave.retry(@game)
  }
}

fn is_given_away(other: Game) -> Bool { cedar.chest.gifts.has(record_of(other).id()) }

fn is_current(other: Game) -> Bool { record_of(other).is_same_point(record_of(@game)) }

task put_away_gift {
  run while @as_taken_out is some(keepsake) and is_given_away(keepsake)

  put_away()
}

// The tab that gave this game away saves the next one, so this doesn't. If that save hasn't come,
// the quilt that's begun here stands in for it.
task leave_gift {
  run while is_given_away(@game)

  switch_to(new_game())
}

fn make_move(move: fn(edit Game)) {
  autosave.leave_point(@game)
  move(edit @game)
  autosave.save(@game)
}

// The next quilt follows on from a finished one, and takes the place of any other.
fn begin(next: Game) {
  if @game.phase == :finished {
    // The chest may have had no room for this quilt when it was finished, on an earlier visit.
    cedar.keep(record_of(@game))
    stop_resewing()
    make_move(it => it = next)
  } else {
    switch_to(next)
    autosave.save(@game)
  }

  put_away()
}

fn switch_to(take other: Game) {
  stop_resewing()
  autosave.forget_points()
  @game = other
}

fn stop_resewing() {
  go_on.stop()
  @is_gathering = false
}

// Whether a move that the player has just chosen still fits the game.
type Choice = current | out_of_date

// Every move begins with this, so that it can't save over a game that it hasn't seen.
fn follow_other_tabs() -> Choice {
  match autosave.sync(@game) {
    :nothing => :current
    :erased => :out_of_date

    // A friend who joins doesn't interrupt the resewing.
    :friends(friends) => {
      @game.rejoin(friends)
      :current
    }
    :other_game(other) => {
      switch_to(other)
      :out_of_date
    }
  }
}

fn sync_chest_and_game() {
  cedar.sync()
  _ = follow_other_tabs()
}

// A browser may freeze a hidden tab, which then misses what the others save.
task sync_when_shown {
  loop {
    await Window.wait_for(["visibilitychange"])
    if Window.is_visible() { sync_chest_and_game() }
  }
}
