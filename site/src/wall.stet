// The quilt as it hangs from its rod, with a button over each patch.
import ./layouts { Layout }
import ./shapes { side }

// The children are the quilt's drawing, and then a Spot for each place.
pub view Wall(layout: Layout, children: view(), ...div) {
  <div class="wall" style.--shape={F64(layout.width()) / F64(layout.height())} ...>
    <div class="hanging" role="group" aria-label="The quilt" id="quilt" tabindex="-1">
      <div class="rod">
        for i in 0..layout.columns + 2 { <span></span> }
      </div>
      children()
    </div>
  </div>
}

pub view Spot(layout: Layout, place: Size, children: view(), ...button) {
  live cell = layout.places[place]

  <button
    id="place-{place}"
    class="spot"
    style.left="{percent(@cell.left(), layout.width())}%"
    style.top="{percent(@cell.top(), layout.height())}%"
    style.width="{percent(side, layout.width())}%"
    style.height="{percent(side, layout.height())}%"
    ...
  >
    children()
  </button>
}

fn percent(part: Int, whole: Int) -> F64 { 100.0 * F64(part) / F64(whole) }
