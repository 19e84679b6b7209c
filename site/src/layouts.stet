// How a quilt of each size is laid out. It depends on nothing but the number of patches.
import ./shapes { Point, side }

// Sashing is the strip between two patches.
pub const sashing = 12
pub const border = 22
pub const pitch = side + sashing

pub data Cell { column: Int, row: Int }

// `places` has a cell for each patch, in reading order. Plain squares fill the `blanks`.
pub data Layout { columns: Int, rows: Int, places: List<Cell>, blanks: List<Cell> }

pub fn Layout.new(patches: Size) -> Layout {
  var columns = 1
  while columns * columns < patches { columns += 1 }
  rows = patches.ceil_div(columns)
  cells = List.filled_by(columns * rows, i => Cell { column: i % columns, row: i / columns })

  // The blanks go in the corners first, where they look as if they were planned.
  from_middle = cells.sorted_by(
    cell => (2 * cell.column + 1 - columns).pow(2) + (2 * cell.row + 1 - rows).pow(2)
  )
  blanks: List<Cell> = from_middle[patches..]
  Layout { columns, rows, places: cells.filter(cell => not blanks.has(cell)), blanks }
}

pub fn Layout.width(self) -> Int { @columns * pitch + sashing + 2 * border }

pub fn Layout.height(self) -> Int { @rows * pitch + sashing + 2 * border }

// The place that's one step away, unless that's a blank or off the edge.
pub fn Layout.neighbor(self, place: Size, across: Int, down: Int) -> Size? {
  cell = @places[place]
  @places.find(Cell { column: cell.column + across, row: cell.row + down })
}

pub fn Cell.left(self) -> Int { border + sashing + @column * pitch }

pub fn Cell.top(self) -> Int { border + sashing + @row * pitch }

pub fn Cell.middle(self) -> Point { (@left() + side / 2, @top() + side / 2) }
