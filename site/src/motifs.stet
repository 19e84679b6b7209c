// The figures of each print. One repeat is laid out at the size of a whole patch, and the page
// draws it smaller.
import math { tau }
import ./fabrics { Print }
import ./shapes { Point, Shape, Turn, rectangle, side }

// One pass of muslin-colored ink over the dye. A shape that's inside another makes a hole in it.
pub data Coat { shapes: List<Shape>, is_sheer: Bool = false }

pub table motif(print: Print) -> List<Coat> {
  :dots    => [Coat { shapes: [:disc((30, 30), 16), :disc((90, 90), 16)] }]
  :stripes => [Coat { shapes: [rectangle(24, 0, 12, 120), rectangle(84, 0, 12, 120)] }]
  :gingham => [
    Coat { shapes: [rectangle(0, 0, 60, 120)], is_sheer: true },
    Coat { shapes: [rectangle(0, 0, 120, 60)], is_sheer: true },
  ]
  :daisies => [Coat { shapes: petals }]
  :zigzags => [
    Coat { shapes: [:polygon([(0, 19), (60, 79), (120, 19), (120, 41), (60, 101), (0, 41)])] },
  ]
  :rings   => [Coat { shapes: [:disc((60, 60), 41), :disc((60, 60), 31)] }]
}

const petals = List.filled_by(5, i => petal(tau * F64(i) / 5.0))

// An oval that points away from the middle, at an angle clockwise from straight up.
fn petal(angle: F64) -> Shape {
  :polygon(List.filled_by(16, corner => {
    around = tau * F64(corner) / 16.0
    (across, out) = (11.4 * around.sin(), 25.2 + 17.4 * around.cos())
    (
      nearest(60.0 + across * angle.cos() + out * angle.sin()),
      nearest(60.0 + across * angle.sin() - out * angle.cos()),
    )
  }))
}

fn nearest(position: F64) -> Int { position.round().to_int() else panic("not a number") }

const spots_across = 20
const spots = spots_across * spots_across

// A square grid of spots on the turned print. Each row has a bit for each spot that has ink.
fn inked_rows(coats: [Coat], turn: Turn) -> List<u64> {
  gap = side / spots_across
  var rows = List.filled(spots_across, u64(0))
  for row in 0..spots_across {
    for column in 0..spots_across {
      spot = turn.apply((column * gap + gap / 2, row * gap + gap / 2))
      if coats.any(coat => coat.covers(spot)) { rows[row] |= 1 << column }
    }
  }

  rows
}

fn Coat.covers(self, point: Point) -> Bool { @shapes.count(shape => shape.covers(point)) % 2 == 1 }

// The print repeats, so the spots that slide off one side come back on the other.
fn slid(row: u64, across: Int) -> u64 {
  ((row << across) | (row >> (spots_across - across))) % (1 << spots_across)
}

// However one print is turned or slid over the other, they differ on a tenth of the cloth.
fn are_unlike(a: [Coat], b: [Coat]) -> Bool {
  still = inked_rows(a, :upright)
  for turn in Turn.all {
    turned = inked_rows(b, turn)
    for across in 0..spots_across {
      moved = turned.map(row => slid(row, across))
      for down in 0..spots_across {
        var differences = 0
        for i, row in still {
          differences += (row ^ moved[(i + down) % spots_across]).count_ones()
        }

        if differences < spots / 10 { return false }
      }
    }
  }

  true
}

// Every print is unlike every other. The build checks this as it works out `unlike_prints`.
data Pairs { pairs: List<(Print, Print)> }
  where Print.all.all(a => Print.all.all(b => a == b or pairs.has((a, b)) or pairs.has((b, a))))

const unlike_prints = Pairs {
  pairs: Print.all.flat_map(a => {
    Print.all.filter(b => Int(a) < Int(b) and are_unlike(motif(a), motif(b))).map(b => (a, b))
  }),
}

pub spec fn are_unlike_prints(a: Print, b: Print) -> Bool {
  unlike_prints.pairs.has((a, b)) or unlike_prints.pairs.has((b, a))
}
