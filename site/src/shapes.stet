// The geometry of one square patch. Its origin is at the top left, as in SVG.

pub const side = 120

pub type Point = (Int, Int)
pub type Shape = polygon(corners: List<Point>) | disc(center: Point, radius: Int)

// The four ways that a square can be sewn in, by how far it's turned clockwise.
pub table Turn | degrees: Int {
  upright      | 0
  right        | 90
  over         | 180
  left         | 270
}

// Where a point of the patch ends up.
pub fn Turn.apply(self, point: Point) -> Point {
  (x, y) = point
  match self {
    :upright => (x, y)
    :right => (side - y, x)
    :over => (side - x, side - y)
    :left => (y, side - x)
  }
}

pub fn rectangle(x: Int, y: Int, width: Int, height: Int) -> Shape {
  :polygon([(x, y), (x + width, y), (x + width, y + height), (x, y + height)])
}

pub fn Shape.turned(self, turn: Turn) -> Shape {
  match self {
    :polygon(corners) => :polygon(corners.map(corner => turn.apply(corner)))
    :disc(center, radius) => :disc(turn.apply(center), radius)
  }
}

// Repeats a shape on all four sides of the patch.
pub fn all_around(shape: Shape) -> List<Shape> { Turn.all.map(turn => shape.turned(turn)) }

pub fn Shape.covers(self, point: Point) -> Bool {
  match self {
    :polygon(corners) => encloses(corners, point)
    :disc((x, y), radius) => (point.0 - x).pow(2) + (point.1 - y).pow(2) < radius * radius
  }
}

// A point is inside a polygon if a ray to its right crosses an odd number of edges.
fn encloses(corners: [Point], point: Point) -> Bool {
  (x, y) = point
  var is_inside = false
  for i, (from_x, from_y) in corners {
    (to_x, to_y) = corners[(i + 1) % corners.size]
    is_level = (from_y > y) != (to_y > y)
    is_to_the_right =
      ((to_x - from_x) * (y - from_y) > (x - from_x) * (to_y - from_y)) == (to_y > from_y)
    if is_level and is_to_the_right { is_inside = not is_inside }
  }

  is_inside
}

// The shape as the `d` of an SVG path.
pub fn Shape.outline(self) -> Text {
  match self {
    :polygon(corners) => "M" + corners.map(((x, y)) => "{x} {y}").join("L") + "Z"
    :disc((x, y), r) => "M{x - r} {y}a{r} {r} 0 0 1 {2 * r} 0a{r} {r} 0 0 1 {-2 * r} 0Z"
  }
}
