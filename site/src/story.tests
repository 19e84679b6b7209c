import test_tabs { BoundingBox, BrowserTab, css, wait }
import ./games { Game }
import ./helpers { flawless }
import ./music_box { Speaker }
import ./player { Silence, open_game }

with test_tabs, Speaker = Silence {}

// A tab on one of the smallest phones, and its screen.
fn small_phone_showing(game: Game) -> (BrowserTab, BoundingBox) {
  (width, height) = each((568, 280), (640, 360), (320, 480))
  tab = open_game(game)
  tab.resize(width, height)
  tab.reload()
  (tab, BoundingBox { x: 0.0, y: 0.0, width: F64(width), height: F64(height) })
}

fn holds(outer: BoundingBox, inner: BoundingBox) -> Bool {
  outer.x <= inner.x
    and inner.x + inner.width <= outer.x + outer.width
    and outer.y <= inner.y
    and inner.y + inner.height <= outer.y + outer.height
}

fn seeking(seed: Int, size: Int) -> Game {
  var game = flawless(seed, size - 4)
  game.go_on()
  game
}

fn after_touching_ida() -> (BrowserTab, BoundingBox) {
  (tab, screen) = small_phone_showing(seeking(11, 18))
  tab.click(css("#place-0"))
  wait(1s)
  expect player.headline(tab) == "No, that one is Ida’s"
  (tab, screen)
}

test "on a small phone, a mistake in the top row stays in view with the newest patch" {
  set_time_limit(120s)
  (tab, screen) = after_touching_ida()
  for name in ["Ida", "Jamal"] {
    expect holds(screen, tab.bounding_box(css(".spot:has(.mark)", text: name)))
  }
}

test "on a small phone, a mistake's words and button lie inside the card" {
  set_time_limit(120s)
  (tab, _) = after_touching_ida()
  card = tab.bounding_box(css(".story"))
  expect holds(card, tab.bounding_box(css("p", text: "They have nothing in common.")))
  expect holds(card, tab.bounding_box("Welcome the next baby"))
  expect not tab.overflows_horizontally(css("html"))
}
