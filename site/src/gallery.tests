import test_tabs { css, open_tab }
import ./music_box { Speaker }
import ./player { Silence, finish, next_birth, tally, touch }

with test_tabs, Speaker = Silence {}

test "the chest starts empty" {
  tab = open_tab("/")
  tab.click("Cedar chest")
  expect tab.has_text(css("dialog"), "It’s empty so far.")
}

test "a keepsake can be taken out in the middle of a later round, and put back" {
  tab = open_tab("/")
  _ = finish(tab, [3, 0, 1, 3])
  tags = tab.texts(css(".tag text"))
  tab.click("Begin a new quilt")
  _ = finish(tab, [0, 0, 0])
  tab.reload()
  tab.click("Begin a new quilt")
  newest = next_birth(tab)

  tab.click("Cedar chest")
  expect tab.texts(css("dialog small")) == ["6 patches", "7 patches"]
  tab.click(css("dialog li:nth-child(2) button"))
  expect tab.texts(css(".tag text")) == tags

  tab.click("Put it back in the chest")
  touch(tab, newest)
  expect tally(tab) == ["4", "1", "0 of 3"]
}
