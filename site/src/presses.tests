import test_tabs { BrowserTab, css, wait }
import ./games { Game }
import ./helpers { ann, finished, flawless, place_of }
import ./music_box { Speaker }
import ./player { Silence, headline, link_of, open_game, tally }

with test_tabs, Speaker = Silence {}

fn gone_on(take game: Game) -> Game {
  game.go_on()
  game
}

// Clicks the target, and goes on clicking that spot, whatever comes to be there.
fn click_on_spot(tab: BrowserTab, target: Str, count: Int, gap: Duration) {
  tab.hover(target)
  for _ in 0..count {
    tab.pointer_down()
    tab.pointer_up()
    wait(gap)
  }

  wait(2s)
}

test "five clicks on Not now spend no guess on the patch behind it" {
  set_time_limit(120s)
  tab = open_game(gone_on(flawless(2027, 8)))
  tab.visit(link_of(ann))
  click_on_spot(tab, "Not now", 5, 200ms)
  expect tally(tab) == ["12", "8", "0 of 3"] and tab.count(css("dialog[open]")) == 0
}

test "nine clicks that begin by going on make no guess in the next round" {
  set_time_limit(120s)
  game = flawless(2027, 2)
  tab = open_game(game)
  click_on_spot(tab, css("#place-{place_of(game, 4)}"), 9, 200ms)
  expect headline(tab) == "Silas is born" and tally(tab) == ["6", "2", "0 of 3"]
}

test "Enter pressed twice doesn't skip the answer, and a later Enter goes on" {
  tab = open_game(gone_on(flawless(2027, 2)))
  tab.press_in(css("#place-0"), "enter")
  wait(150ms)
  tab.press("enter")
  wait(1s)
  expect headline(tab) == "No, that one is Amos’s"
  tab.press("enter")
  wait(2s)
  expect headline(tab) == "Nell is born"
}

test "Enter pressed twice doesn't skip the heirlooms" {
  tab = open_game(finished(2027, 6))
  tab.press_in("Begin a new quilt", "enter")
  wait(150ms)
  tab.press("enter")
  wait(2s)
  expect headline(tab) == "Three to remember"
}
