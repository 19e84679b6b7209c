test "a right turn is clockwise on the screen, as SVG's rotate is" {
  expect Turn.all.map(turn => turn.apply((10, 0))) == [(10, 0), (120, 10), (110, 120), (0, 110)]
}

test "a polygon with a notch doesn't cover the notch" {
  crown = Shape.polygon([(0, 0), (60, 60), (120, 0), (120, 120), (0, 120)])
  expect crown.covers((10, 30)) and crown.covers((110, 30)) and crown.covers((60, 90))
  expect not crown.covers((60, 30))
}

test "a disc covers what's within its radius" {
  moon = Shape.disc((60, 40), 10)
  expect moon.covers((67, 47)) and not moon.covers((68, 48))
}

test "outlines are SVG paths" {
  expect rectangle(10, 20, 30, 5).outline() == "M10 20L40 20L40 25L10 25Z"
  expect Shape.disc((60, 40), 10).outline() == "M50 40a10 10 0 0 1 20 0a10 10 0 0 1 -20 0Z"
}
