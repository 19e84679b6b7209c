import test_tabs { BrowserTab, css, open_tab, wait }
import ./helpers { played }
import ./music_box { Speaker }
import ./player { Silence, chest_sizes, open_game, play, tally }

with test_tabs, Speaker = Silence {}

test "starting over asks first" {
  tab = open_tab("/")
  _ = play(tab, [3])
  tab.click("Start over")
  tab.click("Keep sewing")
  expect tally(tab) == ["4", "1", "0 of 3"]
}

test "starting over in the middle of resewing leaves time to see the new heirlooms" {
  tab = open_tab("/")
  _ = play(tab, [3])
  tab.click("Welcome the next baby")
  tab.click("Start over")
  tab.click("Unpick it")
  wait(2s)
  expect tally(tab) == ["3", "0", "0 of 3"] and tab.count(css(".gathering")) == 0
}

// Presses one of the buttons that are within reach, apart from the patches and the download.
fn press_any(tab: BrowserTab, choice: Int) {
  buttons = if tab.count(css("dialog[open]")) > 0 {
    "dialog[open] button"
  } else {
    "header button:not([aria-pressed]), button.primary"
  }

  labels = tab.texts(css(buttons))
  tab.click(css(buttons, text: labels[choice % labels.size]))
}

type Gap = nothing | pause | reload

test "whatever is pressed after the third mistake, the quilt becomes a keepsake" {
  set_time_limit(120s)
  gap = each(Gap.nothing, Gap.pause, Gap.reload)
  tab = open_game(played(1, [3, 0, 0, 0]))
  for choice in [each(0..3), each(0..3), each(0..3)] {
    press_any(tab, choice)
    if gap == :pause { wait(2s) }
    if gap == :reload { tab.reload() }
  }

  tab.reload()
  if tab.is_visible("See the keepsake") { tab.click("See the keepsake") }
  wait(2s)
  expect chest_sizes(tab) == ["7 patches"]
}

test "a yes to unpicking one quilt doesn't throw away the next, which another tab has begun" {
  first = open_tab("/")
  _ = play(first, [0])
  first.click("Start over")
  second = open_tab("/")
  second.click("Start over")
  second.click("Unpick it")
  _ = play(second, [3, 4, 5])
  first.click("Unpick it")
  expect tally(second) == ["6", "3", "0 of 3"]
}
