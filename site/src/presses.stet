// Tells the first press of a burst from the rest, across screens and dialogs.
import browser

// A burst is over after a pause of this many milliseconds.
const pause = 500.0

// A finger that keeps tapping one spot lands within this many pixels of its last tap.
const spot_radius = 24.0

// `has_kept_focus` says that a key made it, and that no key was pressed elsewhere since the last.
data Press { event: MouseEvent, at: F64, button: Element?, has_kept_focus: Bool = false }

// The latest two presses of the pointer, and the latest two clicks that had none, such as Enter's.
var pointer_presses: List<Press> = []
var key_presses: List<Press> = []

// Whatever has had the focus as a key went down, since the last of the `key_presses`.
var key_targets: List<Element?> = []

// A view's handlers don't hear what happens in a dialog. Nor does anything hear the second click of
// a double click on a control that has gone, though its pointer goes down as usual.
task watch {
  window.on_pointerdown(
    event => if event.button == 0 { note(edit @pointer_presses, press_of(event)) },
    capture: true,
  )
  window.on_keydown(event => note_key(event.target?.as<Element>()), capture: true)
  window.on_click(event => if event.detail == 0 { note_key_press(press_of(event)) }, capture: true)
}

fn press_of(event: MouseEvent) -> Press {
  Press {
    event,
    at: window.performance.now(),
    button: event.target?.as<Element>()?.closest("button"),
  }
}

fn note(edit presses: List<Press>, press: Press) {
  presses.push(press)
  if presses.size > 2 { _ = presses.remove(0) }
}

fn note_key(target: Element?) {
  if not @key_targets.has(target) { @key_targets.push(target) }
}

fn note_key_press(press: Press) {
  note(edit @key_presses, Press { ..press, has_kept_focus: @key_targets == [press.button] })
  @key_targets = []
}

// Whether the click that's being handled is the first of its burst.
pub fn is_first(click: PointerEvent) -> Bool {
  is_by_pointer = click.click_count > 0
  edit presses = if is_by_pointer { @pointer_presses } else { @key_presses }

  // A busy page hears of a press late, and that mustn't pass for a pause.
  if edit presses.last() is some(latest) { latest.at = min(latest.at, click.time_stamp) }
  if presses.size < 2 { return true }

  // A click that a script makes may bring no press of its own, and isn't judged by these again.
  last = presses.remove(0)
  press = presses[0]

  // A person can set their system to count clicks that are further apart.
  if press.at - last.at >= pause and click.click_count <= 1 { return true }

  // The page moves the focus by itself, so another button may be no other spot.
  if press.button == last.button or press.has_kept_focus { return false }
  not (is_by_pointer and is_near(press.event, last.event))
}

fn is_near(one: MouseEvent, other: MouseEvent) -> Bool {
  (across, down) = (one.client_x - other.client_x, one.client_y - other.client_y)
  (across * across + down * down).sqrt() < spot_radius
}
