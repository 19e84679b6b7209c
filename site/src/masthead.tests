import test_tabs { css, open_tab }
import ./helpers { played }
import ./music_box { Speaker }
import ./player { Silence, next_birth, open_game, patches, touch }

with test_tabs, Speaker = Silence {}

test "the sound stays off after a reload" {
  tab = open_tab("/")
  expect tab.attribute("Sound", "aria-pressed") == "true"
  tab.click("Sound")
  tab.reload()
  expect tab.attribute("Sound", "aria-pressed") == "false"
}

test "color names go on every patch alike" {
  set_time_limit(120s)
  tab = open_tab("/")
  _ = next_birth(tab)
  expect tab.count(css(".color-names")) == 0
  tab.click("Color names")
  for place, patch in patches(tab) {
    (dye, some(accent)) =
      tab.texts(css(".color-names"))[place].cut_text(", ") else panic("one color")
    expect patch.contains(" in {dye} ") and patch.ends_with(" with {accent}")
  }
}

test "a quilt can be unpicked until its third mistake, and not after" {
  tab = open_game(played(1, [0, 0]))
  heirloom = patches(tab)[0]
  _ = next_birth(tab)
  expect tab.is_visible("Start over")
  touch(tab, heirloom)
  expect tab.is_visible("See the keepsake") and not tab.is_visible("Start over")
}
