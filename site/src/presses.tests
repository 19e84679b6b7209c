import test_tabs { BrowserTab, css, open_tab, wait }
import ./games { Game }
import ./helpers {
  ann, flawless, fooled_by_heirlooms, game_of, gone_on, place_of, played, seeking, silas_is_born,
}
import ./music_box { Speaker }
import ./player { Silence, finish, headline, link_of, next_birth, open_game, tally, touch }

with test_tabs, Speaker = Silence {}

// Clicks the target, and goes on clicking that spot, whatever comes to be there.
fn click_on_spot(tab: BrowserTab, target: Str, count: Int, gap: Duration) {
  tab.hover(target)
  for _ in 0..count {
    tab.pointer_down()
    tab.pointer_up()
    wait(gap)
  }

  wait(2s)
}

test "touching the newest patch again goes on, but a double click doesn't" {
  tab = open_tab("/")
  newest = next_birth(tab)
  tab.double_click(css(".spot[aria-label=\"{newest}\"]"))
  wait(2s)
  expect tally(tab) == ["4", "1", "0 of 3"]
  touch(tab, newest)
  wait(2s)
  expect tally(tab) == ["5", "1", "0 of 3"]
}

test "impatient clicks add one patch, and don't count as a guess" {
  tab = open_tab("/")
  tab.double_click("Welcome the next baby")
  wait(600ms)
  tab.fire_event(css("#place-3"), "click")
  wait(3s)
  expect tally(tab) == ["4", "0", "0 of 3"]
}

test "a burst of three or four clicks only answers, and a later click goes on" {
  game = seeking(11, 18)
  tab = open_game(game)
  jamal = css("#place-{place_of(game, 17)}")
  for _ in 0..each(3, 4) { tab.click(jamal) }
  wait(2s)
  expect headline(tab) == "Yes, that’s Jamal’s" and tally(tab) == ["18", "15", "0 of 3"]
  tab.click(jamal)
  wait(2s)
  expect headline(tab) == "Zoe is born"
}

test "a burst only answers, however long it lasts and whichever patch it's on" {
  set_time_limit(120s)
  game = seeking(1, 4)
  tab = open_game(game)
  (number, found, mistakes) = each((3, "1", "0 of 3"), (0, "0", "1 of 3"))
  patch = css("#place-{place_of(game, number)}")
  tab.click(patch)
  gap = each(0ms, 150ms, 450ms)
  for _ in 0..each(1, 2, 12) {
    wait(gap)
    tab.click(patch)
  }

  wait(2s)
  expect tally(tab) == ["4", found, mistakes]
}

test "a double click that begins a quilt doesn't skip its heirlooms" {
  set_time_limit(120s)
  tab = open_tab("/")
  _ = finish(tab, [0, 1, 2])
  tab.double_click("Begin a new quilt")
  wait(2s)
  expect tally(tab) == ["3", "0", "0 of 3"]
}

test "a double click doesn't answer the question that it opens" {
  set_time_limit(120s)
  (width, height) = each((1280, 800), (390, 780), (320, 480))
  tab = open_game(game_of(ann))
  tab.resize(width, height)
  tab.double_click("Give it away")
  wait(1s)
  expect headline(tab) == "The Fairweather Family Quilt"
}

test "five clicks on Not now spend no guess on the patch behind it" {
  set_time_limit(120s)
  tab = open_game(gone_on(flawless(2027, 8)))
  tab.visit(link_of(ann))
  click_on_spot(tab, "Not now", 5, 200ms)
  expect tally(tab) == ["12", "8", "0 of 3"] and tab.count(css("dialog[open]")) == 0
}

test "nine clicks that begin by going on make no guess in the next round" {
  set_time_limit(120s)
  game = flawless(2027, 2)
  tab = open_game(game)
  click_on_spot(tab, css("#place-{place_of(game, 4)}"), 9, 200ms)
  expect headline(tab) == "Silas is born" and tally(tab) == ["6", "2", "0 of 3"]
}

test "a script's click that brings no press isn't part of the burst before it" {
  game = silas_is_born()
  tab = open_game(game)
  newest = css("#place-{place_of(game, 5)}")
  for _ in 0..2 { tab.click(newest) }
  expect headline(tab) == "Yes, that’s Silas’s"
  tab.fire_event(newest, "click")
  wait(2s)
  expect headline(tab) == "Nell is born"
}

test "holding Enter down doesn't skip the answer" {
  tab = open_tab("/")
  tab.focus(next_birth(tab))
  tab.key_down("enter")
  wait(1s)
  tab.key_repeat("enter")
  tab.key_up("enter")
  wait(2s)
  expect tally(tab) == ["4", "1", "0 of 3"]
}

test "Enter pressed twice doesn't skip the answer, and a later Enter goes on" {
  tab = open_game(silas_is_born())
  tab.press_in(css("#place-0"), "enter")
  wait(150ms)
  tab.press("enter")
  wait(1s)
  expect headline(tab) == "No, that one is Amos’s"
  tab.press("enter")
  wait(2s)
  expect headline(tab) == "Nell is born"
}

test "Enter pressed twice doesn't skip the heirlooms" {
  tab = open_game(fooled_by_heirlooms(2027, 6))
  tab.press_in("Begin a new quilt", "enter")
  wait(150ms)
  tab.press("enter")
  wait(2s)
  expect headline(tab) == "Three to remember"
}

type Input = mouse | enter | space

test "on any screen, a burst leaves the game where its first press alone would" {
  set_time_limit(240s)
  (seeking, answered) = (gone_on(flawless(2027, 8)), flawless(2027, 8))
  (game, target) = each<(Game, Text)>(
    (Game(2027), "Welcome the next baby"),
    (seeking, css("#place-{place_of(seeking, 11)}")),
    (seeking, css("#place-{place_of(seeking, 0)}")),
    (answered, css("#place-{place_of(answered, 10)}")),
    (answered, "Welcome the next baby"),
    (played(2027, [0, 0, 0]), "See the keepsake"),
    (fooled_by_heirlooms(2027, 6), "Begin a new quilt"),
    (seeking, "Not now"),
    (answered, "Not now"),
    (seeking, "Take the challenge"),
  )
  (input, gap) =
    each((Input.mouse, 200ms), (Input.mouse, 450ms), (Input.enter, 450ms), (Input.space, 200ms))
  endings = [1, 8].map(count => {
    tab = open_game(game)
    if target == "Not now" or target == "Take the challenge" { tab.visit(link_of(ann)) }
    if input == :mouse {
      click_on_spot(tab, target, count, gap)
    } else {
      tab.focus(target)
      for _ in 0..count {
        tab.press(input.name)
        wait(gap)
      }

      wait(2s)
    }

    ending = (tally(tab), tab.count(css(".mark")), tab.count(css(".tag")))
    tab.close()
    ending
  })

  expect endings[1] == endings[0]
}

test "moving to another patch or button and pressing it works at once" {
  set_time_limit(120s)
  game = silas_is_born()
  tab = open_game(game)
  newest = css("#place-{place_of(game, 5)}")
  match each(0..5) {
    0 => for target in [css("#place-0"), "Welcome the next baby"] { tab.click(target) }
    1 => for target in [css("#place-0"), newest] { tab.tap(target) }
    2 => {
      tab.click(newest)
      tab.press("enter")
    }
    3 => {
      tab.press_in(css("#place-0"), "enter")
      while not tab.is_focused(newest) { tab.press("shift+tab") }
      tab.press("enter")
    }
    else => {
      tab.visit(link_of(ann))
      for target in ["Not now", css("#place-0"), newest] { tab.click(target) }
    }
  }

  wait(2s)
  expect headline(tab) == "Nell is born"
}

test "clicks that wander a little, over the edge of a patch, are one burst until a pause" {
  set_time_limit(120s)
  tab = open_game(silas_is_born())
  wait(1s)
  (quilt, patch) = (tab.bounding_box(css("#quilt")), tab.bounding_box(css("#place-0")))
  for (x, gap) in [(-6.0, 0ms), (6.0, 499ms), (8.0, 499ms), (8.0, 500ms)] {
    expect headline(tab) == "Silas is born"
    wait(gap)
    tab.point_at(css("#quilt"), patch.x - quilt.x + x, patch.y - quilt.y + 50.0)
    tab.pointer_down()
    tab.pointer_up()
  }

  expect headline(tab) == "No, that one is Amos’s"
}
