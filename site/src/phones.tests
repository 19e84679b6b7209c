// Opens the page on a phone, and checks what fits on it.
import test_tabs { BoundingBox, BrowserTab, css }
import ./games { Game }
import ./player { open_game }

pub fn phone_showing(game: Game) -> BrowserTab {
  (width, height) = each((320, 568), (375, 667), (568, 320), (667, 375))
  tab = open_game(game)
  tab.resize(width, height)
  tab
}

// A tab on one of the smallest phones, and its screen.
pub fn small_phone_showing(game: Game) -> (BrowserTab, BoundingBox) {
  (width, height) = each((568, 280), (640, 360), (320, 480))
  tab = open_game(game)
  tab.resize(width, height)
  tab.reload()
  (tab, BoundingBox { x: 0.0, y: 0.0, width: F64(width), height: F64(height) })
}

pub fn holds(outer: BoundingBox, inner: BoundingBox) -> Bool {
  outer.x <= inner.x
    and inner.x + inner.width <= outer.x + outer.width
    and outer.y <= inner.y
    and inner.y + inner.height <= outer.y + outer.height
}

pub fn expect_cards_to_hold_their_contents(tab: BrowserTab) {
  expect not tab.overflows_horizontally(css("html, .label, .label :is(h2, p, figure, button)"))
  cards = tab.bounding_boxes(css(".label"))
  for part in tab.bounding_boxes(css(".label :is(h2, p, figure, .swatch, button)")) {
    expect cards.any(card => holds(card, part))
  }
}
