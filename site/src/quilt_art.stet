// Draws the whole quilt. It's drawn in order of place, so the markup doesn't tell which patch is
// new.
import ./fabrics { muslin }
import ./layouts { Cell, Layout, border, pitch, sashing }
import ./patch_art { PatchArt }
import ./quilts { Quilt }
import ./sewing

const binding = 6
const binding_color = "#8c3b32"
const sashing_color = "#cdb995"

// The children are drawn on top, in the same coordinates.
pub view QuiltArt(quilt: Quilt, children: view(), ...svg) {
  live layout = Layout(quilt.size())
  live turns = sewing.turns(quilt.seed, quilt.size())

  <svg viewBox="0 0 {@layout.width()} {@layout.height()}" aria-hidden="true" ...>
    <Backing layout={@layout}/>
    for i, cell in @layout.blanks key i { <Blank cell={cell}/> }
    for place, cell in @layout.places key place {
      <g transform="translate({cell.left()} {cell.top()})">
        // board.css uses these variables to gather the patches into a pile.
        <g
          class="patch"
          style.--to-middle-x="{@layout.width() / 2 - cell.middle().0}px"
          style.--to-middle-y="{@layout.height() / 2 - cell.middle().1}px"
          style.--tilt="{place * 37 % 50 - 25}deg"
          style.--wait="{place * 250 / quilt.size()}ms"
        >
          <PatchArt design={quilt.patches[quilt.order[place]].design} turn={@turns[place]}/>
        </g>
      </g>
    }
    children()
  </svg>
}

view Backing(layout: Layout) {
  live width = layout.width()
  live height = layout.height()

  <rect width={@width} height={@height} rx="7" fill={binding_color}/>
  <Inset layout={layout} by={binding} fill={muslin}/>
  <path d={sawteeth(@width, @height)} fill={binding_color}/>
  <Inset layout={layout} by={border} fill={sashing_color}/>
  <g fill="none" stroke={muslin} stroke-linecap="round" stroke-dasharray="3.5 3.5">
    <Inset layout={layout} by={binding / 2} stroke-width="0.7"/>
    <path d={sashing_stitches(layout)}/>
  </g>
  <rect width={@width} height={@height} rx="7" fill="url(#weave)"/>
}

view Inset(layout: Layout, by: Int, ...rect) {
  <rect x={by} y={by} width={layout.width() - 2 * by} height={layout.height() - 2 * by} .../>
}

// A plain square, quilted with four petals.
view Blank(cell: Cell) {
  <g
    transform="translate({cell.left()} {cell.top()})"
    fill="none"
    stroke={muslin}
    stroke-linecap="round"
    stroke-dasharray="3.5 3"
  >
    <path d="M12 12a48 48 0 0 0 96 0a48 48 0 0 0 0 96a48 48 0 0 0 -96 0a48 48 0 0 0 0 -96"/>
    <circle cx="60" cy="60" r="48"/>
  </g>
}

// A row of triangles points outward from each edge of the sashing. Each edge is a whole number of
// teeth long.
fn sawteeth(width: Int, height: Int) -> Text {
  (half, reach) = (sashing / 2, border - binding - 5)
  var path = ""
  for x in border..width - border by sashing {
    path += "M{x} {border}l{half} {-reach}l{half} {reach}z"
    path += "M{x} {height - border}l{half} {reach}l{half} {-reach}z"
  }

  for y in border..height - border by sashing {
    path += "M{border} {y}l{-reach} {half}l{reach} {half}z"
    path += "M{width - border} {y}l{reach} {half}l{-reach} {half}z"
  }

  path
}

fn sashing_stitches(layout: Layout) -> Text {
  start = border + sashing / 2
  var path = ""
  for column in 0..=layout.columns {
    path += "M{start + column * pitch} {start}v{layout.rows * pitch}"
  }

  for row in 0..=layout.rows {
    path += "M{start} {start + row * pitch}h{layout.columns * pitch}"
  }

  path
}
