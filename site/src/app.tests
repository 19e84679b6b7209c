import test_tabs { BrowserTab, css, open_tab, wait }
import ./games { Game }
import ./helpers { flawless, fooled_by_heirlooms }
import ./player { Silence, finish, open_game, play, tally }

with test_tabs, Speaker = Silence {}

test "on a phone, the quilt and the next button are in view together" {
  set_time_limit(120s)
  (width, height) = each((375, 740), (844, 390))
  tab = open_tab("/")
  tab.resize(width, height)
  _ = play(tab, [0])
  for box in [tab.bounding_box(css("#quilt")), tab.bounding_box("Welcome the next baby")] {
    expect box.y >= 0.0 and box.y + box.height <= F64(height)
  }

  expect not tab.overflows_horizontally(css("html"))
}

test "the keepsake fits a narrow phone" {
  set_time_limit(120s)
  tab = open_tab("/")
  tab.resize(320, 640)
  _ = finish(tab, [0, 1, 2])
  expect not tab.overflows_horizontally(css("html"))
}

test "the last mistake's box is in view on a small phone that's held sideways" {
  set_time_limit(120s)
  tab = open_game(flawless(1, 13))
  tab.resize(568, 320)
  box = tab.bounding_box(css(".cross:last-child"))
  expect box.x + box.width <= 568.0
}

test "a color name doesn't run under the next on a small phone" {
  set_time_limit(120s)
  tab = open_game(flawless(1, 37))
  tab.resize(320, 568)
  tab.click("Color names")
  names = tab.bounding_boxes(css(".color-names"))
  expect not names[0].overlaps(names[1])
}

test "a long game's lifelines show on a phone" {
  set_time_limit(120s)
  tab = open_game(fooled_by_heirlooms(1, 64))
  tab.resize(375, 740)
  expect tab.bounding_box(css("tbody tr:first-child .stitch:first-child")).width > 1.0
}

fn phone_showing(game: Game) -> BrowserTab {
  (width, height) = each((320, 568), (375, 667), (568, 320), (667, 375))
  tab = open_game(game)
  tab.resize(width, height)
  tab
}

test "on any phone and at any size of quilt, the game fits and its color names are clear" {
  set_time_limit(120s)
  tab = phone_showing(flawless(1, each(4, 16, 37, 64) - 3))
  tab.click("Color names")
  expect not tab.overflows_horizontally(css("html, .tally"))
  names = tab.bounding_boxes(css(".color-names"))
  for i in 1..names.size { expect not names[i - 1].overlaps(names[i]) }
}

test "on any phone and at any size of quilt, the keepsake fits and its lifelines show" {
  set_time_limit(120s)
  size = each(6, 64)
  tab = phone_showing(fooled_by_heirlooms(1, size))
  expect not tab.overflows_horizontally(css("html"))
  stitches = tab.bounding_boxes(css("tbody tr:first-child .stitch"))
  expect stitches.size == size - 3 and stitches.all(stitch => stitch.width > 1.0)
}

test "a double click that begins a quilt doesn't skip its heirlooms" {
  set_time_limit(120s)
  tab = open_tab("/")
  _ = finish(tab, [0, 1, 2])
  tab.double_click("Begin a new quilt")
  wait(2s)
  expect tally(tab) == ["3", "0", "0 of 3"]
}

test "a random run of clicks, keys and reloads doesn't break the page" {
  set_time_limit(240s)
  open_tab("/").run_random_steps(80)
}
