// What becomes of a chest whose saved text is damaged.
import json
import test_tabs { BrowserTab, css, open_tab, role, wait }
import ./helpers {
  alder, bellamy, chest_text, finished_record, keepsakes, nearly_done, played, seeds_of,
  silas_is_born,
}
import ./music_box { Speaker }
import ./player {
  Silence, chest_pages, chest_sizes, finish, give_it_away, open_game, saved_chest,
  see_keepsake_and_reload, take_out,
}

with test_tabs, Speaker = Silence {}

// Opens the page with this in place of a chest's text.
fn open_damaged(text: Str) -> BrowserTab {
  tab = open_game(nearly_done())
  tab.store(:local, "chest", text)
  tab.reload()
  tab
}

test "the chest shows only games that were finished, whatever is in storage" {
  tab = open_tab("/")
  others = each(
    `{"seed":1,"touches":[3],"has_gone_on":true}`,
    `{"seed":1,"touches":[0,0,0]}`,
    `{"seed":1,"touches":[99],"has_gone_on":true}`,
    `{"seed":1}`,
  )
  finished = `{"seed":2,"touches":[3,0,0,0],"has_gone_on":true}`
  tab.store(:local, "chest", "\{\"quilts\":[{others},{finished}]}")
  tab.reload()
  tab.click("Cedar chest")
  expect tab.texts(css("dialog small")) == ["7 patches"]
  tab.click(css("dialog li button"))
  expect tab.count(css(".tag")) == 7
}

test "an unfinished copy of a game doesn't keep its keepsake out of the chest" {
  tab = open_tab("/")
  tab.store(:local, "chest", `{"quilts":[{"seed":1,"touches":[3],"has_gone_on":true}]}`)
  tab.store(:local, "game", `{"seed":1}`)
  tab.reload()
  _ = finish(tab, [3, 0, 0, 0])
  tab.click("Cedar chest")
  expect tab.texts(css("dialog small")) == ["7 patches"]
}

test "a chest that can't be read starts again, and its text is set aside" {
  damaged = `{"quilts":[{"seed":1,"touches":[-1]}]}`
  tab = open_game(played(1, []))
  tab.store(:local, "chest", damaged)
  _ = finish(tab, [0, 0, 0])
  expect chest_sizes(tab) == ["6 patches"] and tab.stored(:local, "chest.unread") == damaged
}

test "a damaged record costs only itself, and the chest's text is set aside" {
  damaged =
    `{"quilts":[{"seed":1,"touches":[-1]},{"seed":2,"touches":[3,0,0,0],"has_gone_on":true}]}`
  tab = open_damaged(damaged)
  expect chest_sizes(tab) == ["7 patches"]
  see_keepsake_and_reload(tab)
  expect chest_sizes(tab) == ["6 patches", "7 patches"]
  expect tab.stored(:local, "chest.unread") == damaged
}

// Two sound keepsakes, of 7 and 8 patches, with this before, between or after them.
fn chest_with(damaged: Str, at: Int) -> Text {
  var records = [7, 8].map(size => json.encode(finished_record(size, size)))
  records.insert(at, damaged)
  "\{\"quilts\":[{records.join(",")}]}"
}

test "whatever is wrong with a record, and wherever it is, the others are kept" {
  set_time_limit(120s)
  damaged: Text = each(
    "null",
    "7",
    `"quilt"`,
    "[]",
    `{}`,
    `{"seed":"1"}`,
    `{"seed":1.5}`,
    `{"seed":1e999}`,
    `{"seed":99999999999999999999}`,
    `{"seed":1,"seed":2}`,
    `{"seed":1,"touches":{}}`,
    `{"seed":1,"touches":[0,null,0]}`,
    `{"seed":1,"has_gone_on":1}`,
    `{"seed":"\ud800"}`,
    "[".repeat(300) + "]".repeat(300),
  )
  text = chest_with(damaged, each(0..3))
  tab = open_damaged(text)
  expect chest_sizes(tab) == ["7 patches", "8 patches"] and tab.stored(:local, "chest") == text
  see_keepsake_and_reload(tab)
  expect seeds_of(saved_chest(tab)) == [13, 7, 8] and tab.stored(:local, "chest.unread") == text
}

test "however damage arrives, and if storage is full, the sound records are kept" {
  set_time_limit(120s)
  text = chest_with(`{"seed":1,"touches":[-1]}`, 1)
  tab = open_damaged(
    each("", "nonsense", chest_text(keepsakes(1, 6)), chest_with("null", 0).replace("7,", "70,"))
  )
  tab.store(:local, "chest", text, is_heard: each(true, false))
  is_full = each(false, true)
  tab.set_storage_full(is_full)
  tab.click("See the keepsake")
  wait(2s)
  expect chest_sizes(tab) == ["6 patches", "7 patches", "8 patches"]
  if is_full {
    expect tab.count(role(:alert)) == 1 and tab.stored(:local, "chest") == text
  }

  tab.set_storage_full(false)
  tab.click("Begin a new quilt")
  expect seeds_of(saved_chest(tab)) == [13, 7, 8] and tab.stored(:local, "chest.unread") == text
}

test "an open chest shows the sound records of whatever another tab saves" {
  tab = open_damaged("nonsense")
  tab.click("Cedar chest")
  tab.hide()
  tab.store(:local, "chest", chest_with("null", 0), is_heard: each(true, false))
  tab.show()
  expect tab.texts(css("dialog small")) == ["7 patches", "8 patches"]
}

test "text that isn't a list of quilts is set aside whole, and the chest starts again" {
  whole = chest_text(keepsakes(2, 7))
  text: Text = each("nonsense", "[]", `{"quilts":7}`, whole.first_bytes(whole.size - 1))
  tab = open_damaged(text)
  expect chest_sizes(tab) == []
  see_keepsake_and_reload(tab)
  expect seeds_of(saved_chest(tab)) == [13] and tab.stored(:local, "chest.unread") == text
}

test "a tab whose chest is overwritten with nonsense saves again the keepsakes that it has" {
  tab = open_game(nearly_done(), keepsakes(2, 7))
  tab.click("See the keepsake")
  wait(2s)
  tab.store(:local, "chest", "nonsense", is_heard: each(true, false))
  tab.click("Begin a new quilt")
  tab.store(:local, "game", json.encode(finished_record(14, 6)))
  tab.click("Begin a new quilt")
  expect seeds_of(saved_chest(tab)) == [14, 13, 1, 2]
    and tab.stored(:local, "chest.unread") == "nonsense"
}

test "a keepsake can be given away from a damaged chest, which keeps its other sound records" {
  tab = open_game(silas_is_born())
  text = chest_text([bellamy, alder, finished_record(102, 6)]).replace("[\{", "[null,\{")
  tab.store(:local, "chest", text)
  take_out(tab, 1)
  give_it_away(tab)
  tab.reload()
  expect chest_pages(tab) == ["Bellamy Quill"] and tab.stored(:local, "chest.unread") == text
}
