// The quilt as it hangs from its rod, with a button over each patch.
import ./layouts { Layout }
import ./shapes { side }

// The children are the quilt's drawing, and then a Spot for each place.
pub view Wall(layout: Layout, children: view(), ...div) {
  <div class="wall" style.--shape={F64(layout.width()) / F64(layout.height())} ...>
    <div
      class="hanging"
      role="group"
      aria-label="The quilt"
      id="quilt"
      tabindex="-1"
      on.keydown={if event.target_is_self { enter_quilt(event) }}
    >
      <div class="rod">
        for i in 0..layout.columns + 2 { <span></span> }
      </div>
      children()
    </div>
  </div>
}

pub view Spot(layout: Layout, place: Size, children: view(), ...button) {
  live cell = layout.places[place]

  <button
    id="place-{place}"
    class="spot"
    style.left="{percent(@cell.left(), layout.width())}%"
    style.top="{percent(@cell.top(), layout.height())}%"
    style.width="{percent(side, layout.width())}%"
    style.height="{percent(side, layout.height())}%"
    on.keydown={move_focus(layout, place, event)}
    ...
  >
    children()
  </button>
}

fn percent(part: Int, whole: Int) -> F64 { 100.0 * F64(part) / F64(whole) }

table direction(key: Str) -> (Int, Int)? {
  "ArrowLeft"  => (-1, 0)
  "ArrowRight" => (1, 0)
  "ArrowUp"    => (0, -1)
  "ArrowDown"  => (0, 1)
  else         => none
}

fn enter_quilt(event: KeyEvent) {
  if direction(event.key) is none { return }
  event.prevent_default()
  Window.focus("place-0")
}

fn move_focus(layout: Layout, place: Size, event: KeyEvent) {
  (across, down) = direction(event.key) else return
  event.prevent_default()
  if layout.neighbor(place, across, down) is some(next) { Window.focus("place-{next}") }
}
