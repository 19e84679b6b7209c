import test_tabs { css }
import ./helpers { ann, bo, fooled_by_heirlooms, game_of, joined }
import ./music_box { Speaker }
import ./player { Silence, open_game }

with test_tabs, Speaker = Silence {}

test "a name gives a link, which can be copied, and is remembered" {
  tab = open_game(joined(game_of(ann), [bo]))
  tab.click("Challenge a friend")
  tab.type("Your name", " Ann ")
  link = tab.value("Link")
  expect link.starts_with("http") and link.ends_with("/#quilt=11&from=Ann&guesses=3-4-5-1-7-0-9-2")
  tab.click("Copy")
  expect tab.copied() == link and tab.is_visible("Copied.")

  tab.reload()
  tab.click("Challenge a friend")
  expect tab.value("Your name") == "Ann" and tab.value("Link") == link
}

test "a name that's blank or too long gives no link, and isn't remembered" {
  tab = open_game(game_of(ann))
  tab.store(:local, "name", `"Ann"`)
  tab.click("Challenge a friend")
  expect tab.count(css("textarea")) == 1
  tab.type("Your name", each("   ", "a".repeat(21)))
  expect tab.count(css("textarea")) == 0 and not tab.is_visible("Copy")
  tab.click("Close")
  tab.click("Challenge a friend")
  expect tab.value("Your name") == "Ann"
}

test "a keepsake from the chest gives its own link, at the page's own address" {
  tab = open_game(game_of(bo))
  tab.click("Begin a new quilt")
  tab.visit("/?via=mail#top")
  tab.click("Cedar chest")
  tab.click(css("dialog li button"))
  tab.click("Challenge a friend")
  tab.type("Your name", "<b>Zoë & Al</b>")
  expect tab.value("Link").ends_with(
    "/?via=mail#quilt=11&from=%3Cb%3EZo%C3%AB%20%26%20Al%3C%2Fb%3E&guesses=3-0-5-6-7-8-9-10-4-6"
  )
}

test "the longest name and a long link fit the smallest phones" {
  set_time_limit(120s)
  (width, height) = each((320, 480), (568, 280))
  tab = open_game(fooled_by_heirlooms(11, 64))
  tab.resize(width, height)
  tab.click("Challenge a friend")
  tab.type("Your name", "🧵".repeat(20))
  tab.click("Copy")
  expect tab.is_visible("Copied.") and not tab.overflows_horizontally(css("html, dialog, textarea"))
}

test "a name that was copied in a link is still remembered after it's rubbed out" {
  tab = open_game(game_of(ann))
  tab.click("Challenge a friend")
  tab.type("Your name", "Ann")
  tab.click("Copy")
  for rest in ["An", "A", ""] { tab.type("Your name", rest) }
  tab.reload()
  tab.click("Challenge a friend")
  expect tab.value("Your name") == "Ann"
}
