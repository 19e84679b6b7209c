import test_tabs { BoundingBox, BrowserTab, css, wait }
import ./friends { Friend }
import ./games { Game }
import ./helpers {
  ann, bo, finished_record, fooled_by_heirlooms, joined, place_of, played, restored, seeking,
}
import ./music_box { Speaker }
import ./player { Silence, open_game }

with test_tabs, Speaker = Silence {}

// A tab on one of the smallest phones, and its screen.
fn small_phone_showing(game: Game) -> (BrowserTab, BoundingBox) {
  (width, height) = each((568, 280), (640, 360), (320, 480))
  tab = open_game(game)
  tab.resize(width, height)
  tab.reload()
  (tab, BoundingBox { x: 0.0, y: 0.0, width: F64(width), height: F64(height) })
}

fn holds(outer: BoundingBox, inner: BoundingBox) -> Bool {
  outer.x <= inner.x
    and inner.x + inner.width <= outer.x + outer.width
    and outer.y <= inner.y
    and inner.y + inner.height <= outer.y + outer.height
}

fn after_touching_ida() -> (BrowserTab, BoundingBox) {
  (tab, screen) = small_phone_showing(seeking(11, 18))
  tab.click(css("#place-0"))
  wait(1s)
  expect player.headline(tab) == "No, that one is Ida’s"
  (tab, screen)
}

test "on a small phone, a mistake in the top row stays in view with the newest patch" {
  set_time_limit(120s)
  (tab, screen) = after_touching_ida()
  for name in ["Ida", "Jamal"] {
    expect holds(screen, tab.bounding_box(css(".spot:has(.mark)", text: name)))
  }
}

test "on a small phone, a mistake's words and button lie inside the card" {
  set_time_limit(120s)
  (tab, _) = after_touching_ida()
  card = tab.bounding_box(css(".story"))
  expect holds(card, tab.bounding_box(css("p", text: "They have nothing in common.")))
  expect holds(card, tab.bounding_box("Welcome the next baby"))
  expect not tab.overflows_horizontally(css("html"))
}

fn expect_cards_to_hold_their_contents(tab: BrowserTab) {
  expect not tab.overflows_horizontally(css("html, .label, .label :is(h2, p, figure, button)"))
  cards = tab.bounding_boxes(css(".label"))
  for part in tab.bounding_boxes(css(".label :is(h2, p, figure, .swatch, button)")) {
    expect cards.any(card => holds(card, part))
  }
}

fn expect_marks_in_view(tab: BrowserTab, screen: BoundingBox, count: Int) {
  marked = tab.bounding_boxes(css(".spot:has(.mark)"))
  expect marked.size == count and marked.all(patch => holds(screen, patch))
}

type Touched = first | last | favorite | newest

test "on a small phone, any answer fits its card and leaves its marked patches in view" {
  set_time_limit(120s)
  game = seeking(2, each(7, 25))
  (tab, screen) = small_phone_showing(game)
  expect_cards_to_hold_their_contents(tab)

  // The player may have scrolled down to read the hint.
  tab.scroll_by(css(".story"), 0.0, 200.0)
  newest = game.quilt.size() - 1
  place = match each(Touched.first, Touched.last, Touched.favorite, Touched.newest) {
    :first => 0
    :last => newest
    :favorite => place_of(game, game.quilt.patches[newest].favorite else panic("no favorite"))
    :newest => place_of(game, newest)
  }

  tab.click(css("#place-{place}"))
  wait(1s)
  expect_marks_in_view(tab, screen, if place == place_of(game, newest) { 1 } else { 2 })
  expect_cards_to_hold_their_contents(tab)

  tab.click("Welcome the next baby")
  wait(2s)
  expect tab.bounding_boxes(css(".spot")).all(patch => holds(screen, patch))
}

test "on a small phone, the page opens with its marked patches in view" {
  set_time_limit(120s)
  (touches, marked) = each((List<Int>(), 3), ([0, 1, 2], 2))
  (tab, screen) = small_phone_showing(played(1, touches))
  wait(1s)
  expect_marks_in_view(tab, screen, marked)
  expect_cards_to_hold_their_contents(tab)
}

test "on a small phone, the keepsake's cards hold their contents" {
  set_time_limit(120s)
  (tab, _) = small_phone_showing(fooled_by_heirlooms(1, 18))
  expect_cards_to_hold_their_contents(tab)
  tab.click(css("#place-0"))
  expect_cards_to_hold_their_contents(tab)
}

test "a mistake shows the favorite that the newcomer borrows from" {
  tab = open_game(seeking(11, 18))
  tab.click(css("#place-0"))
  expect tab.texts(css(".mix-up > p, .favorite p")) == [
    "They have nothing in common.",
    "Jamal’s borrows its piecing, print and main color from Ada’s.",
  ]
  expect tab.name_of(css(".favorite .swatch")) == "Schoolhouse in plum rings with sky"
}

test "missing a newcomer that has no favorite shows none" {
  tab = open_game(played(11, [0]))
  expect tab.texts(css(".mix-up .newest b")) == ["Edith"] and tab.count(css(".favorite")) == 0
}

test "on a small phone, friends fit the card and leave the marked patches in view" {
  set_time_limit(120s)
  name: Text = each("Ann", "W".repeat(20))
  (tab, screen) = small_phone_showing(joined(seeking(11, 18), [Friend { ..ann, name }, bo]))
  tab.click(css("#place-0"))
  wait(1s)
  expect tab.count(css(".favorite, .report")) == 3
  expect_marks_in_view(tab, screen, 2)
  expect_cards_to_hold_their_contents(tab)
  expect not tab.overflows_horizontally(css(".tally"))
}

test "the quilt stays still when an answer makes the card taller than the window" {
  set_time_limit(120s)
  tab = open_game(joined(seeking(11, 18), [ann, bo]))
  tab.resize(700, 560)
  before = tab.bounding_box(css("#quilt"))
  tab.click(css("#place-0"))
  wait(1s)
  tab.scroll_by(css("#quilt"), 0.0, -1000.0)
  wait(1s)
  expect tab.bounding_box(css(".story")).height > 560.0
  expect tab.bounding_box(css("#quilt")) == before
}

test "on a phone, the keepsake's card has no blank bands, and its buttons are in view" {
  set_time_limit(120s)
  tab = open_game(fooled_by_heirlooms(11, 20))
  tab.resize(390, 780)
  screen = BoundingBox { x: 0.0, y: 0.0, width: 390.0, height: 780.0 }
  for label in ["Challenge a friend", "Begin a new quilt"] {
    expect holds(screen, tab.bounding_box(label))
  }

  if each(false, true) { tab.click("Clara’s patch") }
  words = tab.bounding_boxes(css(".details > *")).sum(part => part.height)
  expect tab.bounding_box(css(".details")).height < words + 40.0
}

// The boxes of these parts, as they'd be if the page weren't scrolled.
fn places_on_page(tab: BrowserTab, parts: Str) -> List<BoundingBox> {
  top = tab.bounding_box(css("main")).y
  tab.bounding_boxes(css(parts)).map(box => BoundingBox { ..box, y: box.y - top })
}

test "on a phone, touching each patch in turn moves no button, and leaves no blank band" {
  set_time_limit(240s)
  (width, height) = each((390, 780), (320, 480), (568, 280))
  tab = open_game(restored(finished_record(11, 20)))
  tab.resize(width, height)
  buttons = places_on_page(tab, ".keepsake footer button")
  expect buttons.size == 4
  if width == 390 { expect buttons.all(box => box.y + box.height <= 780.0) }
  for place in 0..20 {
    tab.click(css("#place-{place}"))
    expect places_on_page(tab, ".keepsake footer button") == buttons
    expect not tab.overflows_horizontally(css("html, .keepsake .label"))

    // No gap is as tall as a line and a half.
    story = tab.bounding_box(css(".details"))
    var bottom = story.y
    for part in tab.bounding_boxes(css(".details > *")) {
      expect 0.0 < part.y - bottom < 30.0
      bottom = part.y + part.height
    }

    expect 0.0 < story.y + story.height - bottom < 30.0
  }
}

test "the question about giving a keepsake away fits a small phone" {
  set_time_limit(120s)
  (tab, screen) = small_phone_showing(joined(fooled_by_heirlooms(11, 20), [bo]))
  tab.click("Give it away")
  expect not tab.overflows_horizontally(css("html, dialog"))
  expect tab.bounding_boxes(css("dialog, dialog button")).all(box => holds(screen, box))
}
