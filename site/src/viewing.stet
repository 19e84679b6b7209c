// An earlier keepsake, which is shown in place of the game until it's put away.
import ./cedar
import ./games { Game }
import ./records { record_of }
import ./session

var as_taken_out: Game? = none
pub live taken_out = @as_taken_out.map(keepsake => cedar.chest.with_new_friends(keepsake))

// The quilt that has just been finished is on the screen already.
pub fn take_out(take keepsake: Game) {
  is_current = record_of(keepsake).is_same_point(record_of(session.game))
  @as_taken_out = if is_current { none } else { keepsake }
}

pub fn put_away() { @as_taken_out = none }
