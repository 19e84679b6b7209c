// How far apart the fabrics' colors are to the eye. Only the proofs use this.
import colors
import ./fabrics { Accent, Dye, muslin }

// A color in Oklab, in millionths. Equal distances there look about equally far.
data Shade { lightness: Millionths, redness: Millionths, yellowness: Millionths }
type Millionths = Int where -1_000_000 <= it <= 1_000_000

type Vision = full | protanopia | deuteranopia
type Matrix = [[F64; 3]; 3]

// What each kind of vision makes of linear RGB (Machado, Oliveira and Fernandes, 2009).
table simulation(vision: Vision) -> Matrix {
  :full         => [[1.0, 0.0, 0.0], [0.0, 1.0, 0.0], [0.0, 0.0, 1.0]]
  :protanopia   => [
    [0.152286, 1.052583, -0.204868],
    [0.114503, 0.786281, 0.099216],
    [-0.003882, -0.048116, 1.051998],
  ]
  :deuteranopia => [
    [0.367322, 0.860646, -0.227968],
    [0.280085, 0.672501, 0.047413],
    [-0.011820, 0.042940, 0.968881],
  ]
}

// The two steps from linear RGB to Oklab. The colors library would round to 8 bits first.
const to_cones: Matrix = [
  [0.4122214708, 0.5363325363, 0.0514459929],
  [0.2119034982, 0.6806995451, 0.1073969566],
  [0.0883024619, 0.2817188376, 0.6299787005],
]

const to_oklab: Matrix = [
  [0.2104542553, 0.7936177850, -0.0040720468],
  [1.9779984951, -2.4285922050, 0.4505937099],
  [0.0259040371, 0.7827717662, -0.8086757660],
]

fn times(matrix: Matrix, parts: [F64]) -> List<F64> {
  matrix.map(row => row[0] * parts[0] + row[1] * parts[1] + row[2] * parts[2])
}

fn shade_of(code: Str, vision: Vision = :full) -> Shade {
  color = colors.parse(code) else panic("{code} isn't a color")
  if color.alpha() < 255 { panic("{code} would let another color show through") }
  channels = [color.red(), color.green(), color.blue()]
  light = channels.map(channel => colors.srgb_to_linear(F64(channel) / 255.0))
  seen = times(simulation(vision), light).map(part => part.clamp(0.0, 1.0))
  oklab = times(to_oklab, times(to_cones, seen).map(part => part.cbrt())).map(millionths)
  Shade { lightness: oklab[0], redness: oklab[1], yellowness: oklab[2] }
}

fn millionths(part: F64) -> Millionths {
  (1_000_000.0 * part).round().to_int() else panic("not a number")
}

// Black and white are a million apart.
fn Shade.is_far_from(self, other: Shade, least: Millionths = 100_000) -> Bool {
  (@lightness - other.lightness).pow(2)
      + (@redness - other.redness).pow(2)
      + (@yellowness - other.yellowness).pow(2)
    >= least * least
}

pub type Color = muslin | dye(Dye) | accent(Accent)
data Chip { color: Color, full: Shade, protanopia: Shade, deuteranopia: Shade }

fn Chip.new(color: Color, code: Str) -> Chip {
  Chip {
    color,
    full: shade_of(code),
    protanopia: shade_of(code, vision: :protanopia),
    deuteranopia: shade_of(code, vision: :deuteranopia),
  }
}

fn Chip.is_far_from(self, other: Chip) -> Bool {
  @full.is_far_from(other.full)
    and @protanopia.is_far_from(other.protanopia, least: 80_000)
    and @deuteranopia.is_far_from(other.deuteranopia, least: 80_000)
}

// The build checks this as it works out `palette`.
data Palette { chips: List<Chip> }
  where chips.any(chip => chip.color == :muslin)
    and Dye.all.all(dye => chips.any(chip => chip.color == :dye(dye)))
    and Accent.all.all(accent => chips.any(chip => chip.color == :accent(accent)))
    and chips.all(a => chips.all(b => a.color == b.color or a.is_far_from(b)))

// These are read from the same codes that the page paints with.
const palette = Palette {
  chips: [Chip(:muslin, muslin)]
    + Dye.all.map(dye => Chip(:dye(dye), dye.color))
    + Accent.all.map(accent => Chip(:accent(accent), accent.color)),
}

// This is so with full color vision, with protanopia and with deuteranopia.
pub spec fn are_far_apart(a: Color, b: Color) -> Bool {
  any first in palette.chips {
    any second in palette.chips {
      first.color == a and second.color == b and first.is_far_from(second)
    }
  }
}

pub proof fn different_colors_are_far_apart(a: Color, b: Color) {
  claim if a != b { are_far_apart(a, b) }
}
