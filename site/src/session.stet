// The game that's being played, and the moves that the views can make in it.
import storage
import ./cedar
import ./music_box
import ./preferences
import ./records { Record, record_of }
import ./challenges { Challenge }
import ./families { Family }
import ./games { Game }
import ./saves { may_save_over, settle }
import ./slots

const gathering_time = 450ms
const spreading_time = 600ms

// By this long after a save, any tab that saved without having seen it has been heard from.
const crossing_time = 10s

live reader = storage.slot<Record?>("game", none)
live writer = storage.slot<Record?>("game", none)
live stored = slots.shared(@reader, @writer)
live other_tabs = storage.watch("game", on.outside_change: _ = follow_other_tabs())

// The saved game, as this tab last read or wrote it.
var last_seen = @stored.value

// The points that this tab's latest moves have left behind. A tab that saves the game at one of
// them has nothing newer to offer, apart from friends.
var passed: List<Record> = []

// When those moves were saved. It's none until they have been.
var moves_saved_at: Moment? = none

pub var game = @last_seen?.replay() else new_game()
pub live family = Family(@game.quilt.seed)

// After its third mistake a quilt is on its way to the chest, and can't be thrown away.
pub live can_unpick = @game.phase is :seeking | :answered and not @game.is_out_of_chances()

// An earlier keepsake, which is shown in place of the game until it's put away.
var as_taken_out: Game? = none
pub live taken_out = @as_taken_out.map(keepsake => cedar.chest.catch_up(keepsake))

// No quilt is saved over a finished one until that's safely in the chest.
pub var is_save_held = false

// Between rounds, the patches are gathered into a pile and then spread out again. If they slid
// straight to their new places, the one that came from nowhere would be the answer.
pub var is_gathering = false
pub live is_resewing = go_on.running

fn new_game() -> Game { Game(Random.below(1_000_000_000)) }

pub fn touch(place: Size) {
  if @is_resewing or @game.phase != :seeking or follow_other_tabs() { return }
  leave_point()
  @game.touch(place)
  save()
  if preferences.has_sound { music_box.answer(@game) }
}

pub action go_on() {
  skip if running

  @is_gathering = true
  await sleep(gathering_time)
  @is_gathering = false

  // A frozen tab's timers can run again before it's shown, and so before it has caught up.
  if follow_other_tabs() { return }
  leave_point()
  @game.go_on()
  save()
  keep_if_finished()
  Window.focus("quilt")
  await sleep(spreading_time)
}

pub fn begin_another() {
  if not follow_other_tabs() { begin(new_game()) }
}

fn begin(take next: Game) {
  // The chest may have had no room for this quilt when it was finished, on an earlier visit.
  keep_if_finished()

  // A quilt that's unpicked may be taken up again, so a later save of it isn't an old one.
  if @game.phase == :finished { leave_point() } else { @passed = [] }
  switch_to(next)
  put_away()
  save()
}

// Another tab may have finished this quilt, or begun another, while the player was being asked.
pub fn unpick(seed: Int) {
  _ = follow_other_tabs()
  if @can_unpick and @game.quilt.seed == seed { begin(new_game()) }
}

// Has the friend join the quilt that the player is on, or else its keepsake, unless that has been
// given away. Returns false, and changes nothing, if the quilt is new to the player.
pub fn receive(challenge: Challenge) -> Bool {
  read_all_again()
  is_own = challenge.is_own(preferences.name, @game, cedar.chest)
  match challenge.destination(@game, cedar.chest) {
    :game => {
      if not is_own {
        @game.join(challenge.friend)
        save()
        keep_if_finished()
      }

      put_away()
    }
    :keepsake(record) => {
      if not is_own {
        keep_in_chest(Record { ..record, friends: record.friends + [challenge.friend] })
      }

      show(record.keepsake() else panic("it's a keepsake"))
    }
    :given_away => {}
    :new_quilt => return false
  }

  true
}

// The seed of the quilt that taking this challenge would unpick.
pub fn at_stake(challenge: Challenge) -> Int? {
  if challenge.would_unpick(@game, cedar.chest) { @game.quilt.seed } else { none }
}

// Another tab may have moved on since the player was invited. Returns false, and changes nothing,
// if that has put a quilt at stake that they weren't warned of.
pub fn accept(challenge: Challenge, warned_of: Int?) -> Bool {
  if receive(challenge) { return true }
  if at_stake(challenge) is some(seed) and warned_of != seed { return false }
  if @game.is_out_of_chances() {
    leave_point()
    @game.go_on()
  }

  var next = Game(challenge.seed)
  next.join(challenge.friend)
  begin(next)
  true
}

pub fn show(take keepsake: Game) {
  @as_taken_out = if is_current(keepsake) { none } else { keepsake }
}

pub fn put_away() { @as_taken_out = none }

pub fn give_away(keepsake: Game) {
  read_all_again()
  gift = record_of(keepsake).id()
  cedar.add(it => it.give_away(gift))
  put_away()
  if is_given_away(@game) {
    begin(new_game())
  } else if @is_save_held or @stored.has_failed {
    // The save that's still there may be of this keepsake's game.
    save()
  }
}

fn is_given_away(other: Game) -> Bool { cedar.chest.gifts.has(record_of(other).id()) }

fn is_current(other: Game) -> Bool { record_of(other).is_same_point(record_of(@game)) }

fn keep_if_finished() {
  if @game.phase == :finished { keep_in_chest(record_of(@game)) }
}

fn keep_in_chest(record: Record) { cedar.add(it => it.keep(record)) }

fn leave_point() {
  @passed.push(record_of(@game))
  @moves_saved_at = none
}

fn save() {
  cedar.catch_up()
  record = record_of(@game)
  may_save = may_save_over(@last_seen else record, record, cedar.as_stored, cedar.chest)
  if may_save { write(record) }
  @is_save_held = not may_save
}

fn write(take record: Record) {
  @stored.save(record)
  @moves_saved_at = if @stored.has_failed { none } else { @moves_saved_at else Clock.now() }
  @last_seen = @stored.value
}

// Takes in what another tab has saved, so that this one can't save over it. Returns true if a move
// that the player has just chosen is now out of date.
fn follow_other_tabs() -> Bool {
  // This tab may have slept while its quilt was unpicked and taken up again.
  if @moves_saved_at is some(moment) and Clock.now() - moment > crossing_time { @passed = [] }
  @stored.read_again()
  if @stored.value == @last_seen { return false }
  @last_seen = @stored.value
  theirs = @last_seen?.replay() else return true
  (mine, saved) = (record_of(@game), record_of(theirs))
  cedar.catch_up()
  settled = settle(mine, saved, @passed, cedar.chest)
  if settled.keepsake is some(record) { keep_in_chest(record) }

  // A friend who joins doesn't interrupt the resewing.
  has_given_way = not settled.game.is_same_point(mine)
  if has_given_way {
    @passed = []
    switch_to(theirs)
  }

  @game.rejoin(settled.game.friends)
  @is_save_held = false

  // Only a save takes away the notice that one has failed.
  if settled.game != saved or @stored.has_failed {
    save()
    keep_if_finished()
  }

  has_given_way
}

task put_away_gift {
  run while @as_taken_out is some(keepsake) and is_given_away(keepsake)

  put_away()
}

// The tab that gave this game away saves the next one, so this doesn't. If that save hasn't come,
// the quilt that's begun here stands in for it.
task leave_gift {
  run while is_given_away(@game)

  @passed = []
  switch_to(new_game())
}

// A browser may freeze a hidden tab, which then misses what the others save.
task catch_up {
  loop {
    await Window.wait_for(["visibilitychange"])
    if Window.is_visible() { read_all_again() }
  }
}

fn read_all_again() {
  cedar.catch_up()
  _ = follow_other_tabs()
}

fn switch_to(take other: Game) {
  go_on.stop()
  @is_gathering = false
  @game = other
}
