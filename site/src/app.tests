import test_tabs { css, open_tab }
import ./helpers { flawless }
import ./phones { phone_showing }
import ./player { Silence, open_game, play }

with test_tabs, Speaker = Silence {}

test "on a phone, the quilt and the next button are in view together" {
  set_time_limit(120s)
  (width, height) = each((375, 740), (844, 390))
  tab = open_tab("/")
  tab.resize(width, height)
  _ = play(tab, [0])
  for box in [tab.bounding_box(css("#quilt")), tab.bounding_box("Welcome the next baby")] {
    expect box.y >= 0.0 and box.y + box.height <= F64(height)
  }

  expect not tab.overflows_horizontally(css("html"))
}

test "the last mistake's box is in view on a small phone that's held sideways" {
  set_time_limit(120s)
  tab = open_game(flawless(1, 13))
  tab.resize(568, 320)
  box = tab.bounding_box(css(".cross:last-child"))
  expect box.x + box.width <= 568.0
}

test "a color name doesn't run under the next on a small phone" {
  set_time_limit(120s)
  tab = open_game(flawless(1, 37))
  tab.resize(320, 568)
  tab.click("Color names")
  names = tab.bounding_boxes(css(".color-names"))
  expect not names[0].overlaps(names[1])
}

test "on any phone and at any size of quilt, the game fits and its color names are clear" {
  set_time_limit(120s)
  tab = phone_showing(flawless(1, each(4, 16, 37, 64) - 3))
  tab.click("Color names")
  expect not tab.overflows_horizontally(css("html, .tally"))
  names = tab.bounding_boxes(css(".color-names"))
  for i in 1..names.size { expect not names[i - 1].overlaps(names[i]) }
}

test "a random run of clicks, keys and reloads doesn't break the page" {
  set_time_limit(240s)
  open_tab("/").run_random_steps(80)
}
