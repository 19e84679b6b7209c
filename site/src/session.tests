import json
import test_tabs { BrowserTab, css, open_tab, wait }
import ./helpers { played }
import ./music_box { Speaker }
import ./player {
  Silence, chest_sizes, finish, headline, next_birth, open_game, patches, play, tally,
}

with test_tabs, Speaker = Silence {}

test "a reload keeps the round, and doesn't take back a mistake" {
  tab = open_tab("/")
  _ = play(tab, [3, 0])
  tab.reload()
  expect tally(tab) == ["5", "1", "1 of 3"] and tab.count(css(".mark-mistaken")) == 1
  newest = next_birth(tab)
  before = patches(tab)
  tab.reload()
  expect patches(tab) == before and tab.count(css(".mark")) == 0
  player.touch(tab, newest)
  expect tally(tab) == ["6", "2", "1 of 3"]
}

test "two tabs that go on at the same moment add one patch, and share one guess" {
  first = open_tab("/")
  _ = play(first, [3])
  second = open_tab("/")
  first.click("Welcome the next baby")
  wait(200ms)
  second.click("Welcome the next baby")
  wait(2s)
  expect patches(first).size == 5 and patches(second) == patches(first)
  second.click(css("#place-0"))
  wait(1s)
  expect headline(first) == headline(second) and first.is_visible("Welcome the next baby")
}

test "a damaged save starts a new game" {
  tab = open_tab("/")
  tab.store(:local, "game", each("nonsense", `{"seed":1,"touches":[99]}`))
  tab.reload()
  expect tally(tab) == ["3", "0", "0 of 3"]
}

test "the game can be played to the end when nothing can be saved" {
  tab = open_tab("/")
  tab.set_storage_full(true)
  _ = finish(tab, [0, 0, 0])
  expect tab.count(css(".tag")) == 6
}

test "starting over asks first" {
  tab = open_tab("/")
  _ = play(tab, [3])
  tab.click("Start over")
  tab.click("Keep sewing")
  expect tally(tab) == ["4", "1", "0 of 3"]
}

test "starting over in the middle of resewing leaves time to see the new heirlooms" {
  tab = open_tab("/")
  _ = play(tab, [3])
  tab.click("Welcome the next baby")
  tab.click("Start over")
  tab.click("Unpick it")
  wait(2s)
  expect tally(tab) == ["3", "0", "0 of 3"] and tab.count(css(".gathering")) == 0
}

test "a tab that slept through a mistake catches up, and can't take it back" {
  tab = open_tab("/")
  tab.store(:local, "game", `{"seed":1,"has_gone_on":true}`)
  expect tally(tab) == ["4", "0", "0 of 3"]
  tab.hide()
  tab.store(:local, "game", `{"seed":1,"touches":[0]}`, is_heard: false)
  tab.show()
  expect tally(tab) == ["4", "0", "1 of 3"]
}

test "coming back to a tab doesn't undo the moves that couldn't be saved" {
  tab = open_tab("/")
  _ = play(tab, [3])
  tab.set_storage_full(true)
  for _ in 0..2 { player.touch(tab, next_birth(tab)) }
  tab.hide()
  tab.show()
  expect tally(tab) == ["6", "3", "0 of 3"]
}

// Presses one of the buttons that are within reach, apart from the patches and the download.
fn press_any(tab: BrowserTab, choice: Int) {
  buttons = if tab.count(css("dialog[open]")) > 0 {
    "dialog[open] button"
  } else {
    "header button:not([aria-pressed]), button.primary"
  }

  labels = tab.texts(css(buttons))
  tab.click(css(buttons, text: labels[choice % labels.size]))
}

type Gap = nothing | pause | reload

test "whatever is pressed after the third mistake, the quilt becomes a keepsake" {
  set_time_limit(120s)
  gap = each(Gap.nothing, Gap.pause, Gap.reload)
  tab = open_game(played(1, [3, 0, 0, 0]))
  for choice in [each(0..3), each(0..3), each(0..3)] {
    press_any(tab, choice)
    if gap == :pause { wait(2s) }
    if gap == :reload { tab.reload() }
  }

  tab.reload()
  if tab.is_visible("See the keepsake") { tab.click("See the keepsake") }
  wait(2s)
  expect chest_sizes(tab) == ["7 patches"]
}

test "a yes to unpicking one quilt doesn't throw away the next, which another tab has begun" {
  first = open_tab("/")
  _ = play(first, [0])
  first.click("Start over")
  second = open_tab("/")
  second.click("Start over")
  second.click("Unpick it")
  _ = play(second, [3, 4, 5])
  first.click("Unpick it")
  expect tally(second) == ["6", "3", "0 of 3"]
}

test "a tab that's frozen while it's resewing doesn't take back another tab's mistake" {
  tab = open_game(played(1, []))
  tab.click("Welcome the next baby")
  tab.hide()
  tab.store(:local, "game", `{"seed":1,"touches":[0]}`, is_heard: false)
  wait(2s)
  tab.show()
  expect tally(tab) == ["4", "0", "1 of 3"]
}

test "a move that has waited never saves over a newer game" {
  set_time_limit(120s)
  newer = each(
    Record { seed: 2, touches: [3, 4] },
    Record { seed: 1, touches: [0, 0, 0] },
    Record { seed: 1, touches: [0, 0, 0], has_gone_on: true },
  )
  tab = open_game(played(1, [0, 0]))
  tab.click(each("Welcome the next baby", "Start over"))
  wait(each(0ms, 300ms, 700ms))
  tab.hide()
  tab.store(:local, "game", json.encode(newer), is_heard: each(true, false))
  wait(each(0s, 2s))
  tab.show()
  if tab.is_visible("Unpick it") { tab.click("Unpick it") }
  wait(2s)
  expect tab.stored(:local, "game") == json.encode(newer)
}

test "a tab whose save is erased while it's resewing still shows its quilt, and can go on" {
  tab = open_game(played(1, [3]))
  tab.click("Welcome the next baby")
  tab.store(:local, "game", none, is_heard: false)
  wait(2s)
  expect tab.count(css(".gathering")) == 0
  _ = next_birth(tab)
  expect tally(tab) == ["5", "1", "0 of 3"]
}
