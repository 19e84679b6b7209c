import test_tabs { css, open_tab, wait }
import ./friends { Friend }
import ./helpers { ann, bo, dee, flawless, joined, played, seeking }
import ./music_box { Speaker }
import ./player { Silence, headline, next_birth, open_game, patches, tally, touch }

with test_tabs, Speaker = Silence {}

test "the page opens on three named heirlooms, and touching one costs nothing" {
  tab = open_tab("/")
  expect tab.count(css(".patch")) == 3 and tab.count(css(".mark-heirloom")) == 3
  tab.fire_event(css("#place-0"), "click")
  expect tally(tab) == ["3", "0", "0 of 3"]
}

test "the newest patch is unmarked until it's found, and then has the baby's name" {
  tab = open_tab("/")
  newest = next_birth(tab)
  baby = headline(tab).replace(" is born", "")
  expect tab.count(css(".mark")) == 0
  touch(tab, newest)
  expect headline(tab) == "Yes, that’s {baby}’s"
  expect tab.texts(css(".spot[aria-label=\"{newest}\"] .mark-newest")) == [baby]
  expect tab.name_of(css(".portrait .swatch")) == newest
  expect tally(tab) == ["4", "1", "0 of 3"]
  _ = next_birth(tab)
  expect tab.count(css(".mark")) == 0 and tab.count(css(".spot[aria-disabled=true]")) == 0
}

test "a mistake shows both patches, and can't be made twice in a round" {
  tab = open_tab("/")
  heirloom = patches(tab)[0]
  newest = next_birth(tab)
  touch(tab, heirloom)
  tab.fire_event(css(".spot[aria-label=\"{heirloom}\"]"), "click")
  expect tally(tab) == ["4", "0", "1 of 3"] and tab.count(css(".stitched")) == 1
  expect tab.name_of(css(".touched .swatch")) == heirloom
  expect tab.name_of(css(".newest .swatch")) == newest
  expect headline(tab) == "No, that one is {tab.texts(css(".mark-mistaken"))[0]}’s"
}

test "a round can be played with the arrow keys and Enter" {
  tab = open_tab("/")
  newest = next_birth(tab)
  expect tab.is_focused(css("#quilt"))
  for (key, place) in [
    ("down", 0), ("left", 0), ("right", 1), ("down", 3), ("left", 2), ("up", 0),
  ] {
    tab.press(key)
    expect tab.is_focused(css("#place-{place}"))
  }

  tab.press_in(newest, "enter")
  expect tab.is_focused("Welcome the next baby")
  wait(500ms)
  tab.press("enter")
  wait(2s)
  expect tally(tab) == ["5", "1", "0 of 3"]
}

test "an arrow key stays put at the quilt's edge, and beside a plain square" {
  set_time_limit(120s)
  tab = open_game(seeking(11, 5))
  wait(1s)
  tops = tab.bounding_boxes(css(".spot")).map(spot => spot.y)
  expect tops == [tops[0], tops[0], tops[0], tops[3], tops[3]] and tops[0] < tops[3]
  tab.focus(css("#place-0"))
  for (key, place) in [
    ("right", 1), ("right", 2), ("down", 2), ("left", 1), ("down", 4), ("right", 4), ("up", 1),
  ] {
    tab.press(key)
    expect tab.is_focused(css("#place-{place}"))
  }
}

test "when the names run out, babies are named after their elders" {
  (size, name) = each((42, "Lucia"), (43, "Clara II"), (85, "Clara 3"))
  expect headline(open_game(seeking(11, size))) == "{name} is born"
}

test "the hint is that of the newcomer's generation, at both ends of each" {
  (size, generation, hint) = each(
    (6, "first", "Everything about it is new."),
    (7, "second", "It’s a new piecing"),
    (9, "second", "It’s a new piecing"),
    (10, "third", "you’ve seen every part of it"),
    (14, "third", "you’ve seen every part of it"),
    (15, "fourth", "in just one way"),
  )
  tab = open_game(flawless(1, size - 4))
  _ = next_birth(tab)
  expect tab.count(css(".spot")) == size
  expect tab.has_text(css(".eyebrow"), "{generation} generation")
  expect tab.has_text(css(".story .hint"), hint)
}

// A high-contrast theme paints every cross, even one whose color was meant to hide it.
test "the tally has a cross for a mistake, and none for the two that are left" {
  tab = open_game(played(1, [0]))
  expect tab.count(css(".cross")) == 3 and tab.count(css(".cross svg")) == 1
}

test "the score to beat is the best friend's, even if that's nothing" {
  (count, most) = each((1, "0"), (3, "7"))
  tab = open_game(joined(played(11, [3]), [dee, bo, ann][..count]))
  expect tab.texts(css(".tally dt")) == ["Patches", "Found", "To beat", "Mistakes"]
  expect tally(tab) == ["4", "1", most, "0 of 3"]
}

test "each answer says what each friend did, and the next search doesn't" {
  tab = open_game(joined(Game(11), [ann, dee]))
  for round in 0..4 {
    newest = next_birth(tab)
    expect tab.count(css(".report")) == 0
    touch(tab, newest)
    expect tab.texts(css(".report"))
      == if round < 3 {
        ["Ann found it.", "Dee took Clara’s for it."]
      } else {
        ["Ann took Flora’s for it.", "Dee’s quilt was already finished."]
      }
  }
}

test "friends whose guesses differ only in rounds to come can't be told apart" {
  screens = [ann.touches, [3, 4, 5, 6, 7, 0, 0, 0]].map(touches => {
    tab = open_game(joined(played(11, [3, 4, 5]), [Friend { ..ann, touches }]))
    answer = tab.screen()
    _ = next_birth(tab)
    both = answer + tab.screen()
    tab.close()
    both
  })

  expect screens[0] == screens[1] and screens[0].contains("Ann found it.")
}
