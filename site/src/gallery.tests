import test_tabs { BrowserTab, css, open_tab }
import ./helpers { chest_text, keepsakes, nearly_done }
import ./music_box { Speaker }
import ./player {
  Silence, chest_sizes, finish, next_birth, open_game, see_keepsake_and_reload, tally, touch,
}

with test_tabs, Speaker = Silence {}

test "the chest starts empty" {
  tab = open_tab("/")
  tab.click("Cedar chest")
  expect tab.has_text(css("dialog"), "It’s empty so far.")
}

test "a keepsake can be taken out in the middle of a later round, and put back" {
  tab = open_tab("/")
  _ = finish(tab, [3, 0, 1, 3])
  tags = tab.texts(css(".tag text"))
  tab.click("Begin a new quilt")
  _ = finish(tab, [0, 0, 0])
  tab.reload()
  tab.click("Begin a new quilt")
  newest = next_birth(tab)

  tab.click("Cedar chest")
  expect tab.texts(css("dialog small")) == ["6 patches", "7 patches"]
  tab.click(css("dialog li:nth-child(2) button"))
  expect tab.texts(css(".tag text")) == tags

  tab.click("Put it back in the chest")
  touch(tab, newest)
  expect tally(tab) == ["4", "1", "0 of 3"]
}

test "a patch that's chosen on one keepsake isn't looked for on a smaller one of the same family" {
  tab = open_tab("/")
  large = `{"seed":1,"touches":[3,4,0,0,0],"has_gone_on":true}`
  small = `{"seed":1,"touches":[0,0,0],"has_gone_on":true}`
  tab.store(:local, "game", large)
  tab.reload()
  tab.click("{Family(1).name(7)}’s patch")
  tab.store(:local, "game", small)
  expect tab.count(css(".tag")) == 6 and tab.is_visible("Touch any patch for its story.")
}

fn surnames_of(seeds: [Int]) -> List<Text> { seeds.map(seed => "{Family(seed).surname}") }

fn turns_offered(tab: BrowserTab) -> List<Text> {
  ["Newer", "Older"].filter(label => tab.is_visible(label)).map(label => "{label}")
}

test "a thirteenth keepsake moves the oldest to a second page" {
  set_time_limit(120s)
  tab = open_game(nearly_done(), keepsakes(12, 30))
  tab.click("Cedar chest")
  expect tab.count(css("dialog li")) == 12 and turns_offered(tab) == []
  tab.click("Close")
  see_keepsake_and_reload(tab)

  tab.click("Cedar chest")
  expect tab.texts(css("dialog li b")) == surnames_of([13, 1, 2, 3, 4, 5, 6, 7, 8, 9, 10, 11])
  expect tab.texts(css("dialog small")) == ["6 patches"] + List<Text>.filled(11, "30 patches")
  expect turns_offered(tab) == ["Older"]
  tab.click("Older")
  expect tab.texts(css("dialog li b")) == surnames_of([12]) and turns_offered(tab) == ["Newer"]
  tab.click(css("dialog li button"))
  expect tab.count(css(".tag")) == 30
}

test "the pages turn both ways, and the chest opens on the latest every time" {
  tab = open_game(nearly_done(), keepsakes(25, 6))
  tab.click("Cedar chest")
  for (turn, page, (from, to), offered) in [
    ("Older", 2, (13, 25), "Newer Older"),
    ("Older", 3, (25, 26), "Newer"),
    ("Newer", 2, (13, 25), "Newer Older"),
  ] {
    tab.click(turn)
    expect tab.is_visible("Page {page} of 3") and turns_offered(tab).join(" ") == offered
    expect tab.texts(css("dialog li b")) == surnames_of(List.filled_by(to - from, i => from + i))
  }

  tab.click("Close")
  tab.click("Cedar chest")
  expect tab.is_visible("Page 1 of 3") and turns_offered(tab) == ["Older"]
}

test "an open chest that loses pages shows its last" {
  tab = open_game(nearly_done(), keepsakes(13, 6))
  tab.click("Cedar chest")
  tab.click("Older")
  tab.store(:local, "chest", chest_text(keepsakes(2, 7)))
  expect tab.texts(css("dialog small")) == ["7 patches", "7 patches"] and turns_offered(tab) == []
}

test "a quilt of 300 patches stays in the chest, and can be taken out" {
  set_time_limit(240s)
  tab = open_game(nearly_done(), keepsakes(1, 300))
  expect chest_sizes(tab) == ["300 patches"]
  see_keepsake_and_reload(tab)
  tab.click("Cedar chest")
  expect tab.texts(css("dialog small")) == ["6 patches", "300 patches"]
  tab.click(css("dialog li:nth-child(2) button"))
  expect tab.count(css(".tag")) == 300
}

test "500 keepsakes fill 42 pages" {
  set_time_limit(240s)
  tab = open_game(nearly_done(), keepsakes(500, 30))
  tab.click("Cedar chest")
  for page in 1..42 {
    expect tab.is_visible("Page {page} of 42") and tab.count(css("dialog li")) == 12
    tab.click("Older")
  }

  expect tab.texts(css("dialog li b")) == surnames_of([493, 494, 495, 496, 497, 498, 499, 500])
  expect turns_offered(tab) == ["Newer"]
  tab.click("Close")
  tab.click("Cedar chest")
  expect tab.is_visible("Page 1 of 42")
  expect tab.texts(css("dialog li b")) == surnames_of([1, 2, 3, 4, 5, 6, 7, 8, 9, 10, 11, 12])
}
