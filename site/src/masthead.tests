import test_tabs { css, open_tab }
import ./music_box { Speaker }
import ./player { Silence, next_birth, patches }

with test_tabs, Speaker = Silence {}

test "the sound stays off after a reload" {
  tab = open_tab("/")
  expect tab.attribute("Sound", "aria-pressed") == "true"
  tab.click("Sound")
  tab.reload()
  expect tab.attribute("Sound", "aria-pressed") == "false"
}

test "color names go on every patch alike" {
  set_time_limit(120s)
  tab = open_tab("/")
  _ = next_birth(tab)
  expect tab.count(css(".color-names")) == 0
  tab.click("Color names")
  for place, patch in patches(tab) {
    (dye, some(accent)) =
      tab.texts(css(".color-names"))[place].cut_text(", ") else panic("one color")
    expect patch.contains(" in {dye} ") and patch.ends_with(" with {accent}")
  }
}
