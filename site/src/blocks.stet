// The piecing patterns, which quilters call blocks.
import ./shapes { Point, Shape, Turn, all_around, rectangle, side }

pub table Block | label: Str {
  basket        | "Basket"
  bears_paw     | "Bear’s Paw"
  bow_tie       | "Bow Tie"
  churn_dash    | "Churn Dash"
  dresden_plate | "Dresden Plate"
  fan           | "Fan"
  flying_geese  | "Flying Geese"
  heart         | "Heart"
  log_cabin     | "Log Cabin"
  moonrise      | "Moonrise"
  nine_patch    | "Nine Patch"
  pine_tree     | "Pine Tree"
  pinwheel      | "Pinwheel"
  sailboat      | "Sailboat"
  sawtooth_star | "Sawtooth Star"
  schoolhouse   | "Schoolhouse"
  spool         | "Spool"
  tulip         | "Tulip"
}

// A patch is a square of muslin. The printed pieces go on that, and the plain ones go on top.
pub data Piecing { printed: List<Shape>, plain: List<Shape> }
pub type Layer = muslin | printed | plain

// The layer that shows at each spot of a square grid, once the patch has been turned. The spots are
// a little off center, so that few fall on a seam.
pub fn Block.layers(self, turn: Turn, spots_across: Int) -> List<Layer> {
  piecing = @piecing().turned(turn)
  gap = side / spots_across
  List.filled_by(spots_across * spots_across, i => {
    piecing.layer_at((i % spots_across * gap + gap / 3, i / spots_across * gap + gap / 2))
  })
}

fn Piecing.turned(self, turn: Turn) -> Piecing {
  Piecing {
    printed: @printed.map(shape => shape.turned(turn)),
    plain: @plain.map(shape => shape.turned(turn)),
  }
}

fn Piecing.layer_at(self, point: Point) -> Layer {
  if @plain.any(shape => shape.covers(point)) { return :plain }
  if @printed.any(shape => shape.covers(point)) { return :printed }
  :muslin
}

fn triangle(a: Point, b: Point, c: Point) -> Shape { :polygon([a, b, c]) }

fn diamond(x: Int, y: Int, reach: Int) -> Shape {
  :polygon([(x, y - reach), (x + reach, y), (x, y + reach), (x - reach, y)])
}

pub table Block.piecing(self) -> Piecing {
  :basket        => Piecing {
    printed: [
      :polygon([(4, 56), (116, 56), (84, 102), (36, 102)]),
      :polygon([(36, 102), (84, 102), (100, 118), (20, 118)]),
    ],
    plain: [
      :polygon([
        (14, 56), (14, 32), (42, 4), (78, 4), (106, 32), (106, 56), (88, 56), (88, 40), (70, 22),
        (50, 22), (32, 40), (32, 56),
      ]),
    ],
  }
  :bears_paw     => Piecing {
    printed: [rectangle(40, 40, 80, 80)],
    plain: [
      triangle((40, 0), (80, 40), (40, 40)), triangle((80, 0), (120, 40), (80, 40)),
      triangle((0, 40), (40, 40), (40, 80)), triangle((0, 80), (40, 80), (40, 120)),
    ],
  }
  :bow_tie       => Piecing {
    printed: [rectangle(0, 0, 60, 60), rectangle(60, 60, 60, 60)],
    plain: [diamond(60, 60, 32)],
  }
  :churn_dash    => Piecing {
    printed: all_around(triangle((40, 0), (40, 40), (0, 40)))
      + all_around(rectangle(40, 0, 40, 20)),
    plain: all_around(rectangle(40, 20, 40, 20)),
  }
  :dresden_plate => Piecing {
    printed: all_around(:polygon([(60, 60), (47, 13), (60, 1), (73, 13)]))
      + all_around(:polygon([(60, 60), (73, 13), (90, 9), (94, 26)]))
      + all_around(:polygon([(60, 60), (94, 26), (111, 30), (107, 47)])),
    plain: [:disc((60, 60), 23)],
  }
  :fan           => Piecing { printed: [:disc((0, 120), 112)], plain: [:disc((0, 120), 52)] }
  :flying_geese  => Piecing {
    printed: [triangle((0, 40), (60, 0), (120, 40)), triangle((0, 120), (60, 80), (120, 120))],
    plain: [triangle((0, 80), (60, 40), (120, 80))],
  }
  :heart         => Piecing {
    printed: [
      :polygon([(60, 26), (60, 118), (2, 60), (2, 24), (20, 6), (40, 6)]),
      :polygon([(60, 26), (80, 6), (100, 6), (118, 24), (118, 60), (60, 118)]),
    ],
    plain: [triangle((0, 76), (44, 120), (0, 120)), triangle((120, 76), (120, 120), (76, 120))],
  }
  :log_cabin     => Piecing {
    printed: [
      rectangle(20, 80, 80, 20), rectangle(80, 20, 20, 60), rectangle(0, 100, 120, 20),
      rectangle(100, 0, 20, 100),
    ],
    plain: [rectangle(40, 40, 40, 40), rectangle(0, 0, 100, 20), rectangle(0, 20, 20, 80)],
  }
  :moonrise      => Piecing {
    printed: [:disc((60, 52), 44)],
    plain: [triangle((0, 120), (60, 60), (120, 120))],
  }
  :nine_patch    => Piecing {
    printed: all_around(rectangle(0, 0, 40, 40)),
    plain: all_around(rectangle(40, 0, 40, 40)),
  }
  :pine_tree     => Piecing {
    printed: [
      triangle((24, 42), (60, 2), (96, 42)),
      :polygon([(42, 42), (78, 42), (118, 86), (2, 86)]),
    ],
    plain: [rectangle(48, 86, 24, 16), rectangle(0, 102, 120, 18)],
  }
  :pinwheel      => Piecing {
    printed: all_around(triangle((0, 0), (60, 0), (60, 60))),
    plain: all_around(triangle((60, 0), (90, 30), (60, 60))),
  }
  :sailboat      => Piecing {
    printed: [triangle((48, 2), (118, 84), (48, 84)), triangle((42, 16), (42, 84), (2, 84))],
    plain: [:polygon([(0, 90), (120, 90), (94, 118), (26, 118)])],
  }
  :sawtooth_star => Piecing {
    printed: all_around(triangle((30, 0), (60, 30), (30, 30)))
      + all_around(triangle((90, 0), (90, 30), (60, 30)))
      + [rectangle(30, 30, 60, 60)],
    plain: [diamond(60, 60, 30)],
  }
  :schoolhouse   => Piecing {
    printed: [
      :polygon([
        (12, 54), (108, 54), (108, 120), (73, 120), (73, 82), (47, 82), (47, 120), (12, 120),
      ]),
      rectangle(82, 8, 18, 36),
    ],
    plain: [triangle((0, 54), (60, 4), (120, 54))],
  }
  :spool         => Piecing {
    printed: [rectangle(26, 26, 68, 68)],
    plain: [
      :polygon([(0, 0), (120, 0), (94, 26), (26, 26)]),
      :polygon([(26, 94), (94, 94), (120, 120), (0, 120)]),
    ],
  }
  :tulip         => Piecing {
    printed: [
      :polygon([(18, 4), (40, 24), (60, 2), (80, 24), (102, 4), (102, 56), (60, 92), (18, 56)]),
      rectangle(56, 88, 8, 32),
    ],
    plain: [
      :polygon([(2, 76), (30, 80), (56, 104), (56, 120), (20, 114)]),
      :polygon([(118, 76), (100, 114), (64, 120), (64, 104), (90, 80)]),
    ],
  }
}
