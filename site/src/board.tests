import test_tabs { BrowserTab, css, open_tab, wait }
import ./helpers { flawless }
import ./music_box { Speaker }
import ./player { Silence, next_birth, open_game, patches, play }

with test_tabs, Speaker = Silence {}

// Opens a game with no mistakes, and goes on to the round that has this many patches.
fn open_round(seed: Int, size: Int) -> BrowserTab {
  tab = open_game(flawless(seed, size - 4))
  _ = next_birth(tab)
  tab
}

// What's said of each place, apart from the design in it.
fn trimmings(tab: BrowserTab, size: Int) -> List<Text?> {
  var found = List<Text?>()
  for place, cell in Layout(size).places {
    drawn = "g[transform=\"translate({cell.left()} {cell.top()})\"] > .patch"
    for element in [drawn, "#place-{place}"] {
      for name in ["class", "style", "tabindex", "aria-disabled"] {
        found.push(tab.attribute(css(element), name))
      }
    }
  }

  found
}

test "each place is timed and styled the same way, whichever patch is in it" {
  set_time_limit(120s)
  size = each(4, 8)
  (first, second) = (open_round(1, size), open_round(2, size))
  expect flawless(1, size - 3).quilt.order.find(size - 1)
    != flawless(2, size - 3).quilt.order.find(size - 1)
  expect trimmings(first, size).any(found => (found else "").contains("--wait"))
  expect trimmings(first, size) == trimmings(second, size)
}

test "the focus isn't carried into a round that another tab begins" {
  first = open_tab("/")
  _ = play(first, [3])
  second = open_tab("/")
  first.focus(css("#place-1"))
  expect first.is_focused(css("#place-1"))
  _ = next_birth(second)
  expect patches(first) == patches(second)
  for place in 0..5 { expect not first.is_focused(css("#place-{place}")) }
}

test "each button lies over the patch that it answers for" {
  set_time_limit(120s)
  size = each(5, 13)
  tab = open_round(1, size)
  wait(1s)
  drawn = tab.bounding_boxes(css(".board .piecing > rect"))
  expect drawn.size == size
  for place, patch in drawn {
    spot = tab.bounding_box(css("#place-{place}"))
    expect (spot.x - patch.x).abs() < 2.0 and (spot.y - patch.y).abs() < 2.0
    expect (spot.width - patch.width).abs() < 2.0 and (spot.height - patch.height).abs() < 2.0
  }
}
