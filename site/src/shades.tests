import test_tabs { css }
import ./helpers { flawless }
import ./layouts { Layout }
import ./player { open_game, patches }

test "black and white are a million apart, and a gray has no hue" {
  expect shade_of("#000") == Shade { lightness: 0, redness: 0, yellowness: 0 }
  expect shade_of("#fff") == Shade { lightness: 1_000_000, redness: 0, yellowness: 0 }
}

test "colors are far apart by how they look, and not by how they're spelled" {
  expect not shade_of("#24479a").is_far_from(shade_of("#24479b"))
  expect not shade_of("#24479a").is_far_from(shade_of("#3350a8"))
  expect not shade_of("#f00").is_far_from(shade_of("red"))
  expect shade_of("#24479a").is_far_from(shade_of("#7b2d84"))
}

// These matrices are from Machado, Oliveira and Fernandes (2009). The checks below use them and the
// colors library, and share nothing with shades.stet.
const protanope = [
  [0.152286, 1.052583, -0.204868],
  [0.114503, 0.786281, 0.099216],
  [-0.003882, -0.048116, 1.051998],
]

const deuteranope = [
  [0.367322, 0.860646, -0.227968],
  [0.280085, 0.672501, 0.047413],
  [-0.011820, 0.042940, 0.968881],
]

fn parsed(code: Str) -> colors.Color { colors.parse(code) else panic("{code} isn't a color") }

fn seen_by(rows: [[F64; 3]], code: Str) -> colors.Color {
  color = parsed(code)
  light =
    [color.red(), color.green(), color.blue()].map(it => colors.srgb_to_linear(F64(it) / 255.0))
  seen = rows.map(row => {
    mixed = (row[0] * light[0] + row[1] * light[1] + row[2] * light[2]).clamp(0.0, 1.0)
    u8((255.0 * colors.linear_to_srgb(mixed)).round().to_int_clamped(0, 255))
  })

  colors.rgb(seen[0], seen[1], seen[2])
}

fn distance(a: colors.Color, b: colors.Color) -> F64 {
  (from, to) = (a.to_oklab(), b.to_oklab())
  ((from.0 - to.0).powi(2) + (from.1 - to.1).powi(2) + (from.2 - to.2).powi(2)).sqrt()
}

test "a red Pine Tree and a cinnamon one differ with deuteranopia" with test_tabs {
  var game = flawless(5, 14)
  game.go_on()
  tab = open_game(game)
  shown = patches(tab)
  expect shown.size == 18 and shown[5] == "Pine Tree in cinnamon stripes with yellow"
  expect shown[17] == "Pine Tree in red stripes with yellow"

  dyes = [5, 17].map(place => {
    cell = Layout(18).places[place]
    drawn = css("g[transform=\"translate({cell.left()} {cell.top()})\"] .dye")
    seen_by(deuteranope, tab.attribute(drawn, "fill") else panic("no dye"))
  })

  expect distance(dyes[0], dyes[1]) >= 0.08
}

test "yellow and lime differ with protanopia" {
  expect distance(seen_by(protanope, Accent.yellow.color), seen_by(protanope, Accent.lime.color))
    >= 0.08
}

test "a shade is where the colors library puts it" (red: u8, green: u8, blue: u8) {
  color = colors.rgb(red, green, blue)
  (shade, (lightness, redness, yellowness)) = (shade_of("{color}"), color.to_oklab())
  for (ours, theirs) in [
    (shade.lightness, lightness),
    (shade.redness, redness),
    (shade.yellowness, yellowness),
  ] {
    expect (F64(ours) / 1_000_000.0 - theirs).abs() < 0.00001
  }
}

test "two colors that only a color-blind player would confuse are too close" {
  (a, b, vision, apart) = each(
    ("#b3282d", "#96591c", Vision.deuteranopia, 18_000),
    ("#f8d03f", "#a3d35f", Vision.protanopia, 38_000),
  )
  (first, second) = (shade_of(a, vision: vision), shade_of(b, vision: vision))
  expect first.is_far_from(second, least: apart - 500)
    and not first.is_far_from(second, least: apart + 500)
  expect shade_of(a).is_far_from(shade_of(b)) and not Chip(:muslin, a).is_far_from(Chip(:muslin, b))
}

// The name and the code of each color.
fn cloths() -> List<(Text, Text)> {
  [("muslin", "{muslin}")]
    + Dye.all.map(dye => ("{dye.name}", "{dye.color}"))
    + Accent.all.map(accent => ("{accent.name}", "{accent.color}"))
}

test "all 78 pairs of colors are far apart with each kind of vision" {
  codes = cloths().map(((_, code)) => code)
  expect codes.size == 13
  for i, a in codes {
    for b in codes[..i] {
      expect distance(parsed(a), parsed(b)) >= 0.1
      expect distance(seen_by(protanope, a), seen_by(protanope, b)) >= 0.08
      expect distance(seen_by(deuteranope, a), seen_by(deuteranope, b)) >= 0.08
    }
  }
}

// People's keepsakes were made in these shades, and are described by these names.
test "each color is within 0.05 of the shade that it first had" {
  first = [
    ("muslin", "#fbf4e2"), ("red", "#b3282d"), ("indigo", "#24479a"), ("green", "#1f6f45"),
    ("plum", "#7b2d84"), ("cinnamon", "#96591c"), ("charcoal", "#2a292e"), ("yellow", "#f8d03f"),
    ("pink", "#f9a3bb"), ("sky", "#7cc9ee"), ("lime", "#a3d35f"), ("orange", "#f78a3c"),
    ("lilac", "#b39aec"),
  ]

  expect cloths().size == first.size
  for i, (name, code) in cloths() {
    expect name == first[i].0 and distance(parsed(code), parsed(first[i].1)) <= 0.05
  }
}
