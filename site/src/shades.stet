// How far apart the fabrics' colors are to the eye. Only the proofs use this.
import colors
import ./fabrics { Accent, Dye, muslin }

// A color in Oklab, in thousandths. Equal distances there look about equally far.
data Shade { lightness: Thousandths, redness: Thousandths, yellowness: Thousandths }
type Thousandths = Int where -1000 <= it <= 1000

fn shade_of(code: Str) -> Shade {
  color = colors.parse(code) else panic("{code} isn't a color")
  if color.alpha() < 255 { panic("{code} would let another color show through") }
  (lightness, redness, yellowness) = color.to_oklab()
  Shade {
    lightness: thousandths(lightness),
    redness: thousandths(redness),
    yellowness: thousandths(yellowness),
  }
}

fn thousandths(part: F64) -> Thousandths {
  (1000.0 * part).round().to_int() else panic("not a number")
}

// They're at least a tenth as far apart as black and white.
fn Shade.is_far_from(self, other: Shade) -> Bool {
  (@lightness - other.lightness).pow(2)
      + (@redness - other.redness).pow(2)
      + (@yellowness - other.yellowness).pow(2)
    >= 100 * 100
}

pub type Color = muslin | dye(Dye) | accent(Accent)
data Chip { color: Color, shade: Shade }

// The build checks this as it works out `palette`.
data Palette { chips: List<Chip> }
  where chips.any(chip => chip.color == :muslin)
    and Dye.all.all(dye => chips.any(chip => chip.color == :dye(dye)))
    and Accent.all.all(accent => chips.any(chip => chip.color == :accent(accent)))
    and chips.all(a => chips.all(b => a.color == b.color or a.shade.is_far_from(b.shade)))

// These are read from the same codes that the page paints with.
const palette = Palette {
  chips: [Chip { color: :muslin, shade: shade_of(muslin) }]
    + Dye.all.map(dye => Chip { color: :dye(dye), shade: shade_of(dye.color) })
    + Accent.all.map(accent => Chip { color: :accent(accent), shade: shade_of(accent.color) }),
}

pub spec fn are_far_apart(a: Color, b: Color) -> Bool {
  any first in palette.chips {
    any second in palette.chips {
      first.color == a and second.color == b and first.shade.is_far_from(second.shade)
    }
  }
}

pub proof fn different_colors_are_far_apart(a: Color, b: Color) {
  claim if a != b { are_far_apart(a, b) }
}
