import test_tabs { BoundingBox, BrowserTab, css, wait }
import ./friends { Friend }
import ./helpers { ann, bo, joined, place_of, played, seeking }
import ./music_box { Speaker }
import ./phones { expect_cards_to_hold_their_contents, holds, small_phone_showing }
import ./player { Silence, open_game }

with test_tabs, Speaker = Silence {}

fn after_touching_ida() -> (BrowserTab, BoundingBox) {
  (tab, screen) = small_phone_showing(seeking(11, 18))
  tab.click(css("#place-0"))
  wait(1s)
  expect player.headline(tab) == "No, that one is Ida’s"
  (tab, screen)
}

test "on a small phone, a mistake in the top row stays in view with the newest patch" {
  set_time_limit(120s)
  (tab, screen) = after_touching_ida()
  for name in ["Ida", "Jamal"] {
    expect holds(screen, tab.bounding_box(css(".spot:has(.mark)", text: name)))
  }
}

test "on a small phone, a mistake's words and button lie inside the card" {
  set_time_limit(120s)
  (tab, _) = after_touching_ida()
  card = tab.bounding_box(css(".story"))
  expect holds(card, tab.bounding_box(css("p", text: "They have nothing in common.")))
  expect holds(card, tab.bounding_box("Welcome the next baby"))
  expect not tab.overflows_horizontally(css("html"))
}

fn expect_marks_in_view(tab: BrowserTab, screen: BoundingBox, count: Int) {
  marked = tab.bounding_boxes(css(".spot:has(.mark)"))
  expect marked.size == count and marked.all(patch => holds(screen, patch))
}

type Touched = first | last | favorite | newest

test "on a small phone, any answer fits its card and leaves its marked patches in view" {
  set_time_limit(120s)
  game = seeking(2, each(7, 25))
  (tab, screen) = small_phone_showing(game)
  expect_cards_to_hold_their_contents(tab)

  // The player may have scrolled down to read the hint.
  tab.scroll_by(css(".story"), 0.0, 200.0)
  newest = game.quilt.size() - 1
  place = match each(Touched.first, Touched.last, Touched.favorite, Touched.newest) {
    :first => 0
    :last => newest
    :favorite => place_of(game, game.quilt.patches[newest].favorite else panic("no favorite"))
    :newest => place_of(game, newest)
  }

  tab.click(css("#place-{place}"))
  wait(1s)
  expect_marks_in_view(tab, screen, if place == place_of(game, newest) { 1 } else { 2 })
  expect_cards_to_hold_their_contents(tab)

  tab.click("Welcome the next baby")
  wait(2s)
  expect tab.bounding_boxes(css(".spot")).all(patch => holds(screen, patch))
}

test "on a small phone, the page opens with its marked patches in view" {
  set_time_limit(120s)
  (touches, marked) = each((List<Int>(), 3), ([0, 1, 2], 2))
  (tab, screen) = small_phone_showing(played(1, touches))
  wait(1s)
  expect_marks_in_view(tab, screen, marked)
  expect_cards_to_hold_their_contents(tab)
}

test "a mistake shows the favorite that the newcomer borrows from" {
  tab = open_game(seeking(11, 18))
  tab.click(css("#place-0"))
  expect tab.texts(css(".mix-up > p, .favorite p")) == [
    "They have nothing in common.",
    "Jamal’s borrows its piecing, print and main color from Ada’s.",
  ]
  expect tab.name_of(css(".favorite .swatch")) == "Schoolhouse in plum rings with sky"
}

test "missing a newcomer that has no favorite shows none" {
  tab = open_game(played(11, [0]))
  expect tab.texts(css(".mix-up .newest b")) == ["Edith"] and tab.count(css(".favorite")) == 0
}

test "on a small phone, friends fit the card and leave the marked patches in view" {
  set_time_limit(120s)
  name: Text = each("Ann", "W".repeat(20))
  (tab, screen) = small_phone_showing(joined(seeking(11, 18), [Friend { ..ann, name }, bo]))
  tab.click(css("#place-0"))
  wait(1s)
  expect tab.count(css(".favorite, .report")) == 3
  expect_marks_in_view(tab, screen, 2)
  expect_cards_to_hold_their_contents(tab)
  expect not tab.overflows_horizontally(css(".tally"))
}

test "the quilt stays still when an answer makes the card taller than the window" {
  set_time_limit(120s)
  tab = open_game(joined(seeking(11, 18), [ann, bo]))
  tab.resize(700, 560)
  before = tab.bounding_box(css("#quilt"))
  tab.click(css("#place-0"))
  wait(1s)
  tab.scroll_by(css("#quilt"), 0.0, -1000.0)
  wait(1s)
  expect tab.bounding_box(css(".story")).height > 560.0
  expect tab.bounding_box(css("#quilt")) == before
}
