// Tells the first press of a burst from the rest, across screens and dialogs.
import browser

// A burst is over after a pause of this many milliseconds.
const pause = 500.0

// A finger that keeps tapping one spot lands within this many pixels of its last tap.
const spot_radius = 24.0

// `has_kept_focus` says that a key made it, and that no key was pressed elsewhere since the last.
data Press { event: MouseEvent, at: F64, button: Element?, has_kept_focus: Bool = false }

// A click, with the press that made it and the one before. `count` is the browser's count of the
// pointer's clicks in a row, which is 0 for a key.
pub type Click { count: Int, press: Press?, earlier: Press? }

// A press is its burst's first unless it comes soon after another on the same spot.
pub fn Click.is_first(self) -> Bool {
  (some(press), some(earlier)) = (@press, @earlier) else return true
  not (is_soon(press, earlier, @count) and is_on_one_spot(press, earlier, @count))
}

// A person can set their system to count clicks that are further apart than a pause.
fn is_soon(press: Press, earlier: Press, count: Int) -> Bool {
  press.at - earlier.at < pause or count > 1
}

// The page moves the focus by itself, so another button may be no other spot.
fn is_on_one_spot(press: Press, earlier: Press, count: Int) -> Bool {
  press.button == earlier.button
    or press.has_kept_focus
    or (count > 0 and is_near(press.event, earlier.event))
}

fn is_near(one: MouseEvent, other: MouseEvent) -> Bool {
  (across, down) = (one.client_x - other.client_x, one.client_y - other.client_y)
  (across * across + down * down).sqrt() < spot_radius
}

// The last two presses of one kind.
data History { latest: Press? = none, earlier: Press? = none }

fn History.add(edit self, take press: Press) { @earlier = replace(edit @latest, press) }

var pointer_presses = History {}

// These are the clicks that had no pointer, such as Enter's.
var key_presses = History {}

// Whatever has had the focus as a key went down, since the last of the `key_presses`.
var key_targets: List<Element?> = []

// Matches the click that's being handled to its press. That uses up the earlier press, since the
// next click may be a script's, which brings no press of its own.
pub fn consume(event: PointerEvent) -> Click {
  edit history = if event.click_count > 0 { @pointer_presses } else { @key_presses }

  // A busy page hears of a press late, and that mustn't pass for a pause.
  if edit history.latest is some(latest) { latest.at = min(latest.at, event.time_stamp) }
  Click { count: event.click_count, press: history.latest, earlier: history.earlier.take() }
}

// A view's handlers don't hear what happens in a dialog. Nor does anything hear the second click of
// a double click on a control that has gone, though its pointer goes down as usual.
task watch {
  window.on_pointerdown(
    event => if event.button == 0 { @pointer_presses.add(press_of(event)) },
    capture: true,
  )
  window.on_keydown(event => note_key(event.target?.as<Element>()), capture: true)
  window.on_click(event => if event.detail == 0 { note_key_press(press_of(event)) }, capture: true)
}

fn press_of(event: MouseEvent) -> Press {
  Press {
    event,
    at: window.performance.now(),
    button: event.target?.as<Element>()?.closest("button"),
  }
}

fn note_key(target: Element?) {
  if not @key_targets.has(target) { @key_targets.push(target) }
}

fn note_key_press(press: Press) {
  @key_presses.add(Press { ..press, has_kept_focus: @key_targets == [press.button] })
  @key_targets = []
}
