// Saves this tab's game, and keeps it in step with the other tabs, which share room for just one.
import storage
import ./cedar
import ./friends { Friend }
import ./games { Game }
import ./records { Record, record_of }
import ./saves { Trail, may_save_over, settle }
import ./slots

live reader = storage.slot<Record?>("game", none)
live writer = storage.slot<Record?>("game", none)
live stored = slots.shared(@reader, @writer)

// The saved game, as this tab last read or wrote it.
var last_seen = @stored.value
var trail = Trail()

// No quilt is saved over a finished one until that's safely in the chest.
pub var is_held = false

// Returns none if no game is saved, or the one that's there is impossible.
pub fn restore() -> Game? { @last_seen?.replay() }

// The player is moving on from this point, so another tab's save of it will be an old one.
pub fn leave_point(game: Game) { @trail.extend(record_of(game)) }

// The game is being dropped. It may be taken up again, so a later save of it isn't an old one.
pub fn forget_points() { @trail = Trail() }

// A finished game goes into the chest too.
pub fn save(game: Game) {
  record = record_of(game)
  write_unless_held(record)
  if game.phase == :finished { cedar.keep(record) }
}

// Tries again, if the last save was held back or failed.
pub fn retry(game: Game) {
  if @is_held or @stored.has_failed { write_unless_held(record_of(game)) }
}

fn write_unless_held(record: Record) {
  cedar.sync()
  may_save = may_save_over(@last_seen else record, record, cedar.as_stored, cedar.chest)
  if may_save { write(record) }
  @is_held = not may_save
}

fn write(take record: Record) {
  @stored.save(record)
  @last_seen = @stored.value
  if @stored.has_failed { @trail.note_failure() } else { @trail.note_save(Clock.now()) }
}

// What the other tabs' saves mean for this one's game. It stands with these `friends`, or gives way
// to an `other_game`. If the save is `erased` or impossible, there's no game to give way to.
pub type News = nothing | friends(List<Friend>) | other_game(Game) | erased

// Reads what another tab has saved, and saves whatever that lacks of this one's game.
pub fn sync(game: Game) -> News {
  @trail.expire(Clock.now())
  @stored.read_again()
  if @stored.value == @last_seen { return :nothing }
  @last_seen = @stored.value
  theirs = restore() else return :erased
  meet(game, theirs)
}

// Settles which of two tabs' games stands, and saves that and the other's keepsake.
fn meet(mine: Game, theirs: Game) -> News {
  cedar.sync()
  saved = record_of(theirs)
  settled = settle(record_of(mine), saved, @trail.points, cedar.chest)
  if settled.keepsake is some(record) { cedar.keep(record) }

  is_mine = settled.game.is_same_point(record_of(mine))
  var standing = if is_mine { mine } else { theirs }
  standing.rejoin(settled.game.friends)
  @is_held = false
  if settled.game != saved or @stored.has_failed { save(standing) }
  if is_mine { :friends(standing.friends) } else { :other_game(standing) }
}
