test "black and white are a thousand apart, and a gray has no hue" {
  expect shade_of("#000") == Shade { lightness: 0, redness: 0, yellowness: 0 }
  expect shade_of("#fff") == Shade { lightness: 1000, redness: 0, yellowness: 0 }
}

test "colors are far apart by how they look, and not by how they're spelled" {
  expect not shade_of("#24479a").is_far_from(shade_of("#24479b"))
  expect not shade_of("#24479a").is_far_from(shade_of("#3350a8"))
  expect not shade_of("#f00").is_far_from(shade_of("red"))
  expect shade_of("#24479a").is_far_from(shade_of("#7b2d84"))
}
