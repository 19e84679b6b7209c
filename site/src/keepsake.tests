import test_tabs { BoundingBox, BrowserTab, css, open_tab }
import ./helpers { bo, finished_record, fooled_by_heirlooms, fooled_by_twins, joined, restored }
import ./music_box { Speaker }
import ./phones { expect_cards_to_hold_their_contents, holds, phone_showing, small_phone_showing }
import ./player { Silence, finish, open_game, patches, sample_game, tally }

with test_tabs, Speaker = Silence {}

test "each patch's tag has its owner, and how long it stayed familiar" {
  tab = open_tab("/")
  babies = finish(tab, sample_game)
  expect tab.texts(css(".summary"))
    == ["You found 4 of 7 newcomers. With 10 patches, it’s big enough for a cradle."]

  // Only the two that were taken for new are in red.
  expect tab.texts(css(`.tag text[fill="#c22f2a"]`)) == ["2 rounds", "2 rounds"]

  tags = tab.texts(css(".tag text"))
  for number, rounds in [7, 2, 7, 6, 2, 4, 3, 2, 1, 0] {
    place = patches(tab).find("{babies.names[number]}’s patch") else panic("no such patch")
    expect tags[2 * place] == babies.names[number]
    expect tags[2 * place + 1] == (if rounds == 1 { "1 round" } else { "{rounds} rounds" })
  }
}

test "each mix-up has a card, and a thread between its two patches" {
  set_time_limit(120s)
  tab = open_tab("/")
  babies = finish(tab, sample_game)
  threads = tab.bounding_boxes(css(".thread"))
  expect threads.size == 3
  for i, (touched, newest) in [(1, 5), (4, 7), (1, 9)] {
    for (end, number) in [("touched", touched), ("newest", newest)] {
      card = ".mix-ups li:nth-child({i + 1}) .{end}"
      expect tab.name_of(css("{card} .swatch")) == babies.patches[number]
      expect tab.texts(css("{card} b")) == [babies.names[number]]
      expect tab.bounding_box(css(".{end}-{i + 1}")).overlaps(threads[i])
      expect tab.bounding_box(css(".{end}-{i + 1}"))
        .overlaps(tab.bounding_box("{babies.names[number]}’s patch"))
    }
  }
}

test "touching a patch tells its story, and touching it again puts that away" {
  tab = open_tab("/")
  babies = finish(tab, sample_game)
  tab.click("{babies.names[1]}’s patch")
  expect tab.name_of(css(".details .swatch")) == babies.patches[1]
  expect tab.texts(css(".history"))
    == ["Familiar for 2 rounds. Taken for {babies.names[5]}’s and {babies.names[9]}’s."]
  tab.click("{babies.names[1]}’s patch")
  expect tab.is_visible("Touch any patch for its story.")
}

test "a new quilt starts afresh, with other patches" {
  tab = open_tab("/")
  babies = finish(tab, [0, 0, 0])
  tab.click("Begin a new quilt")
  expect tally(tab) == ["3", "0", "0 of 3"]
    and patches(tab).sorted() != babies.patches[..3].sorted()
}

test "the keepsake says how each twin differs from the patch that it was confused with" {
  tab = open_game(fooled_by_twins(2027))
  expect tab.texts(css(".mix-up figcaption b")) == ["Rufus", "Leo", "Silas", "Nina", "Nell", "Hana"]
  expect tab.texts(css(".mix-up > p")) == [
    "They differ only in their print.",
    "They differ only in their piecing.",
    "They differ only in their accent.",
  ]

  tab.click("Nina’s patch")
  expect tab.texts(css(".portrait p")) == [
    "Moonrise in red daisies with yellow. It borrows its print, main color and accent from Silas’s.",
  ]
  expect tab.texts(css(".history")) == ["Familiar for 1 round. Passed over for Silas’s."]
  tab.click("Silas’s patch")
  expect tab.texts(css(".history")) == ["Familiar for 9 rounds. Taken for Nina’s."]
}

test "a mix-up shows the newcomer's favorite, if it has one" {
  tab = open_game(fooled_by_heirlooms(11, 20))
  expect tab.count(css(".mix-ups .favorite")) == 3
  expect tab.texts(css(".mix-ups li:first-child .favorite p"))
    == ["Jamal’s borrows its piecing, print and main color from Ada’s."]
  expect tab.name_of(css(".mix-ups li:first-child .favorite .swatch"))
    == "Schoolhouse in plum rings with sky"
  expect open_game(fooled_by_heirlooms(12, 6)).count(css(".favorite")) == 0
}

test "the summary says what the quilt is big enough for, at both ends of each size" {
  (sizes, fit) = each(
    ([6, 8], "for a doll’s bed"),
    ([9, 12], "for a cradle"),
    ([13, 16], "to warm a lap"),
    ([17, 20], "for a child’s bed"),
    ([21, 25], "for a double bed"),
    ([26, 35], "for a family picnic"),
    ([36, 50], "to hang in a museum"),
  )
  for size in sizes {
    tab = open_game(fooled_by_heirlooms(size, size))
    expect tab.has_text(css(".summary"), "With {size} patches, it’s big enough {fit}.")
  }
}

test "the keepsake fits a narrow phone" {
  set_time_limit(120s)
  tab = open_tab("/")
  tab.resize(320, 640)
  _ = finish(tab, [0, 1, 2])
  expect not tab.overflows_horizontally(css("html"))
}

test "on any phone and at any size of quilt, the keepsake fits and its lifelines show" {
  set_time_limit(120s)
  size = each(6, 64)
  tab = phone_showing(fooled_by_heirlooms(1, size))
  expect not tab.overflows_horizontally(css("html"))
  stitches = tab.bounding_boxes(css("tbody tr:first-child .stitch"))
  expect stitches.size == size - 3 and stitches.all(stitch => stitch.width > 1.0)
}

test "on a small phone, the keepsake's cards hold their contents" {
  set_time_limit(120s)
  (tab, _) = small_phone_showing(fooled_by_heirlooms(1, 18))
  expect_cards_to_hold_their_contents(tab)
  tab.click(css("#place-0"))
  expect_cards_to_hold_their_contents(tab)
}

test "on a phone, the keepsake's card has no blank bands, and its buttons are in view" {
  set_time_limit(120s)
  tab = open_game(fooled_by_heirlooms(11, 20))
  tab.resize(390, 780)
  screen = BoundingBox { x: 0.0, y: 0.0, width: 390.0, height: 780.0 }
  for label in ["Challenge a friend", "Begin a new quilt"] {
    expect holds(screen, tab.bounding_box(label))
  }

  if each(false, true) { tab.click("Clara’s patch") }
  words = tab.bounding_boxes(css(".details > *")).sum(part => part.height)
  expect tab.bounding_box(css(".details")).height < words + 40.0
}

// The boxes of these parts, as they'd be if the page weren't scrolled.
fn places_on_page(tab: BrowserTab, parts: Str) -> List<BoundingBox> {
  top = tab.bounding_box(css("main")).y
  tab.bounding_boxes(css(parts)).map(box => BoundingBox { ..box, y: box.y - top })
}

test "on a phone, touching each patch in turn moves no button, and leaves no blank band" {
  set_time_limit(240s)
  (width, height) = each((390, 780), (320, 480), (568, 280))
  tab = open_game(restored(finished_record(11, 20)))
  tab.resize(width, height)
  buttons = places_on_page(tab, ".keepsake footer button")
  expect buttons.size == 4
  if width == 390 { expect buttons.all(box => box.y + box.height <= 780.0) }
  for place in 0..20 {
    tab.click(css("#place-{place}"))
    expect places_on_page(tab, ".keepsake footer button") == buttons
    expect not tab.overflows_horizontally(css("html, .keepsake .label"))

    // No gap is as tall as a line and a half.
    story = tab.bounding_box(css(".details"))
    var bottom = story.y
    for part in tab.bounding_boxes(css(".details > *")) {
      expect 0.0 < part.y - bottom < 30.0
      bottom = part.y + part.height
    }

    expect 0.0 < story.y + story.height - bottom < 30.0
  }
}

test "the question about giving a keepsake away fits a small phone" {
  set_time_limit(120s)
  (tab, screen) = small_phone_showing(joined(fooled_by_heirlooms(11, 20), [bo]))
  tab.click("Give it away")
  expect not tab.overflows_horizontally(css("html, dialog"))
  expect tab.bounding_boxes(css("dialog, dialog button")).all(box => holds(screen, box))
}
