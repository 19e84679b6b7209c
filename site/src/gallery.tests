import json
import test_tabs { BrowserTab, css, open_tab, role, wait }
import ./chests { Chest }
import ./helpers { finished_record, keepsakes, played }
import ./music_box { Speaker }
import ./player {
  Silence, chest_sizes, finish, next_birth, open_game, patches, play, saved_chest, tally, touch,
}
import ./records { Record }

with test_tabs, Speaker = Silence {}

test "the chest starts empty" {
  tab = open_tab("/")
  tab.click("Cedar chest")
  expect tab.has_text(css("dialog"), "It’s empty so far.")
}

test "a keepsake can be taken out in the middle of a later round, and put back" {
  tab = open_tab("/")
  _ = finish(tab, [3, 0, 1, 3])
  tags = tab.texts(css(".tag text"))
  tab.click("Begin a new quilt")
  _ = finish(tab, [0, 0, 0])
  tab.reload()
  tab.click("Begin a new quilt")
  newest = next_birth(tab)

  tab.click("Cedar chest")
  expect tab.texts(css("dialog small")) == ["6 patches", "7 patches"]
  tab.click(css("dialog li:nth-child(2) button"))
  expect tab.texts(css(".tag text")) == tags

  tab.click("Put it back in the chest")
  touch(tab, newest)
  expect tally(tab) == ["4", "1", "0 of 3"]
}

test "the chest shows only games that were finished, whatever is in storage" {
  tab = open_tab("/")
  others = each(
    `{"seed":1,"touches":[3],"has_gone_on":true}`,
    `{"seed":1,"touches":[0,0,0]}`,
    `{"seed":1,"touches":[99],"has_gone_on":true}`,
    `{"seed":1}`,
  )
  finished = `{"seed":2,"touches":[3,0,0,0],"has_gone_on":true}`
  tab.store(:local, "chest", "\{\"quilts\":[{others},{finished}]}")
  tab.reload()
  tab.click("Cedar chest")
  expect tab.texts(css("dialog small")) == ["7 patches"]
  tab.click(css("dialog li button"))
  expect tab.count(css(".tag")) == 7
}

test "an unfinished copy of a game doesn't keep its keepsake out of the chest" {
  tab = open_tab("/")
  tab.store(:local, "chest", `{"quilts":[{"seed":1,"touches":[3],"has_gone_on":true}]}`)
  tab.store(:local, "game", `{"seed":1}`)
  tab.reload()
  _ = finish(tab, [3, 0, 0, 0])
  tab.click("Cedar chest")
  expect tab.texts(css("dialog small")) == ["7 patches"]
}

test "a patch that's chosen on one keepsake isn't looked for on a smaller one of the same family" {
  tab = open_tab("/")
  large = `{"seed":1,"touches":[3,4,0,0,0],"has_gone_on":true}`
  small = `{"seed":1,"touches":[0,0,0],"has_gone_on":true}`
  tab.store(:local, "game", large)
  tab.reload()
  tab.click("{Family(1).name(7)}’s patch")
  tab.store(:local, "game", small)
  expect tab.count(css(".tag")) == 6 and tab.is_visible("Touch any patch for its story.")
}

test "two tabs that finish a game at the same moment put it in the chest once" {
  first = open_tab("/")
  _ = play(first, [0, 0, 0])
  second = open_tab("/")
  first.click("See the keepsake")
  second.click("See the keepsake")
  wait(2s)
  for tab in [first, second] {
    tab.click("Cedar chest")
    expect tab.texts(css("dialog small")) == ["6 patches"]
  }
}

test "a keepsake that couldn't be saved at first is saved once there's room" {
  tab = open_game(played(1, [0, 0, 0]))
  tab.set_storage_full(true)
  tab.click("See the keepsake")
  wait(2s)
  tab.set_storage_full(false)
  tab.click("Begin a new quilt")
  tab.reload()
  expect chest_sizes(tab) == ["6 patches"]
}

// Finishing a game makes its record shorter, so that can be saved when the chest has no room to
// grow.
test "a finished game that never reached the chest goes in before the next begins" {
  tab = open_tab("/")
  tab.store(:local, "game", `{"seed":1,"touches":[0,0,0],"has_gone_on":true}`)
  tab.reload()
  tab.click("Begin a new quilt")
  expect chest_sizes(tab) == ["6 patches"]
}

test "whichever moves find storage full, the first with room saves the game and its keepsake" {
  set_time_limit(120s)
  moves = ["See the keepsake", "Begin a new quilt", "Welcome the next baby", css("#place-0")]
  full_from = each(0..3)
  room_from = each(full_from + 1..4)
  tab = open_game(played(1, [3, 0, 0, 0]))
  for i, move in moves[..room_from + 1] {
    tab.set_storage_full(full_from <= i < room_from)
    tab.click(move)
    wait(2s)
  }

  before = patches(tab)
  tab.reload()
  expect patches(tab) == before and chest_sizes(tab) == ["7 patches"]
}

// If the game's own saves fail, a reload goes back to an earlier round, which can end another way.
test "a quilt that's finished a second way becomes a keepsake too" {
  tab = open_game(played(1, []))
  tab.store(:local, "chest", `{"quilts":[{"seed":1,"touches":[0,0,0],"has_gone_on":true}]}`)
  _ = finish(tab, [3, 0, 0, 0])
  expect chest_sizes(tab) == ["7 patches", "6 patches"]
}

test "a chest that can't be read starts again, and its text is set aside" {
  damaged = `{"quilts":[{"seed":1,"touches":[-1]}]}`
  tab = open_game(played(1, []))
  tab.store(:local, "chest", damaged)
  _ = finish(tab, [0, 0, 0])
  expect chest_sizes(tab) == ["6 patches"] and tab.stored(:local, "chest.unread") == damaged
}

// Seed 13, just past its third mistake.
fn nearly_done() -> Game { played(13, [0, 0, 0]) }

fn text_of(quilts: List<Record>) -> Text { json.encode(Chest { quilts }) }

// Opens the page with this in place of a chest's text.
fn open_damaged(text: Str) -> BrowserTab {
  tab = open_game(nearly_done())
  tab.store(:local, "chest", text)
  tab.reload()
  tab
}

fn surnames_of(seeds: [Int]) -> List<Text> { seeds.map(seed => "{Family(seed).surname}") }

fn seeds_of(chest: Chest) -> List<Int> { chest.quilts.map(record => record.seed) }

fn see_keepsake_and_reload(tab: BrowserTab) {
  player.pause()
  tab.click("See the keepsake")
  wait(2s)
  tab.reload()
}

fn turns_offered(tab: BrowserTab) -> List<Text> {
  ["Newer", "Older"].filter(label => tab.is_visible(label)).map(label => "{label}")
}

test "a thirteenth keepsake moves the oldest to a second page" {
  set_time_limit(120s)
  tab = open_game(nearly_done(), keepsakes(12, 30))
  tab.click("Cedar chest")
  expect tab.count(css("dialog li")) == 12 and turns_offered(tab) == []
  tab.click("Close")
  see_keepsake_and_reload(tab)

  tab.click("Cedar chest")
  expect tab.texts(css("dialog li b")) == surnames_of([13, 1, 2, 3, 4, 5, 6, 7, 8, 9, 10, 11])
  expect tab.texts(css("dialog small")) == ["6 patches"] + List<Text>.filled(11, "30 patches")
  expect turns_offered(tab) == ["Older"]
  tab.click("Older")
  expect tab.texts(css("dialog li b")) == surnames_of([12]) and turns_offered(tab) == ["Newer"]
  tab.click(css("dialog li button"))
  expect tab.count(css(".tag")) == 30
}

test "the pages turn both ways, and the chest opens on the latest every time" {
  tab = open_game(nearly_done(), keepsakes(25, 6))
  tab.click("Cedar chest")
  for (turn, page, (from, to), offered) in [
    ("Older", 2, (13, 25), "Newer Older"),
    ("Older", 3, (25, 26), "Newer"),
    ("Newer", 2, (13, 25), "Newer Older"),
  ] {
    tab.click(turn)
    expect tab.is_visible("Page {page} of 3") and turns_offered(tab).join(" ") == offered
    expect tab.texts(css("dialog li b")) == surnames_of(List.filled_by(to - from, i => from + i))
  }

  tab.click("Close")
  tab.click("Cedar chest")
  expect tab.is_visible("Page 1 of 3") and turns_offered(tab) == ["Older"]
}

test "an open chest that loses pages shows its last" {
  tab = open_game(nearly_done(), keepsakes(13, 6))
  tab.click("Cedar chest")
  tab.click("Older")
  tab.store(:local, "chest", text_of(keepsakes(2, 7)))
  expect tab.texts(css("dialog small")) == ["7 patches", "7 patches"] and turns_offered(tab) == []
}

test "full storage is reported, and costs none of the keepsakes that were saved" {
  tab = open_game(nearly_done(), keepsakes(12, 7))
  tab.set_storage_full(true)
  tab.click("See the keepsake")
  wait(2s)
  expect tab.count(role(:alert)) == 1 and tab.stored(:local, "chest") == text_of(keepsakes(12, 7))
  tab.set_storage_full(false)
  tab.click("Begin a new quilt")
  expect seeds_of(saved_chest(tab)) == [13, 1, 2, 3, 4, 5, 6, 7, 8, 9, 10, 11, 12]
}

test "a tab that missed another's keepsake doesn't save over it" {
  tab = open_game(nearly_done(), keepsakes(12, 6))
  tab.store(
    :local,
    "chest",
    text_of(keepsakes(12, 6)).replace(`"seed":1,`, `"seed":99,`),
    is_heard: false,
  )
  see_keepsake_and_reload(tab)
  expect seeds_of(saved_chest(tab)) == [13, 99, 2, 3, 4, 5, 6, 7, 8, 9, 10, 11, 12]
}

test "a quilt of 300 patches stays in the chest, and can be taken out" {
  set_time_limit(240s)
  tab = open_game(nearly_done(), keepsakes(1, 300))
  expect chest_sizes(tab) == ["300 patches"]
  see_keepsake_and_reload(tab)
  tab.click("Cedar chest")
  expect tab.texts(css("dialog small")) == ["6 patches", "300 patches"]
  tab.click(css("dialog li:nth-child(2) button"))
  expect tab.count(css(".tag")) == 300
}

test "500 keepsakes fill 42 pages" {
  set_time_limit(240s)
  tab = open_game(nearly_done(), keepsakes(500, 30))
  tab.click("Cedar chest")
  for page in 1..42 {
    expect tab.is_visible("Page {page} of 42") and tab.count(css("dialog li")) == 12
    tab.click("Older")
  }

  expect tab.texts(css("dialog li b")) == surnames_of([493, 494, 495, 496, 497, 498, 499, 500])
  expect turns_offered(tab) == ["Newer"]
  tab.click("Close")
  tab.click("Cedar chest")
  expect tab.is_visible("Page 1 of 42")
  expect tab.texts(css("dialog li b")) == surnames_of([1, 2, 3, 4, 5, 6, 7, 8, 9, 10, 11, 12])
}

test "a damaged record costs only itself, and the chest's text is set aside" {
  damaged =
    `{"quilts":[{"seed":1,"touches":[-1]},{"seed":2,"touches":[3,0,0,0],"has_gone_on":true}]}`
  tab = open_damaged(damaged)
  expect chest_sizes(tab) == ["7 patches"]
  see_keepsake_and_reload(tab)
  expect chest_sizes(tab) == ["6 patches", "7 patches"]
  expect tab.stored(:local, "chest.unread") == damaged
}

// Two sound keepsakes, of 7 and 8 patches, with this before, between or after them.
fn chest_with(damaged: Str, at: Int) -> Text {
  var records = [7, 8].map(size => json.encode(finished_record(size, size)))
  records.insert(at, damaged)
  "\{\"quilts\":[{records.join(",")}]}"
}

test "whatever is wrong with a record, and wherever it is, the others are kept" {
  set_time_limit(120s)
  damaged: Text = each(
    "null",
    "7",
    `"quilt"`,
    "[]",
    `{}`,
    `{"seed":"1"}`,
    `{"seed":1.5}`,
    `{"seed":1e999}`,
    `{"seed":99999999999999999999}`,
    `{"seed":1,"seed":2}`,
    `{"seed":1,"touches":{}}`,
    `{"seed":1,"touches":[0,null,0]}`,
    `{"seed":1,"has_gone_on":1}`,
    `{"seed":"\ud800"}`,
    "[".repeat(300) + "]".repeat(300),
  )
  text = chest_with(damaged, each(0..3))
  tab = open_damaged(text)
  expect chest_sizes(tab) == ["7 patches", "8 patches"] and tab.stored(:local, "chest") == text
  see_keepsake_and_reload(tab)
  expect seeds_of(saved_chest(tab)) == [13, 7, 8] and tab.stored(:local, "chest.unread") == text
}

test "however damage arrives, and if storage is full, the sound records are kept" {
  set_time_limit(120s)
  text = chest_with(`{"seed":1,"touches":[-1]}`, 1)
  tab = open_damaged(
    each("", "nonsense", text_of(keepsakes(1, 6)), chest_with("null", 0).replace("7,", "70,"))
  )
  tab.store(:local, "chest", text, is_heard: each(true, false))
  is_full = each(false, true)
  tab.set_storage_full(is_full)
  tab.click("See the keepsake")
  wait(2s)
  expect chest_sizes(tab) == ["6 patches", "7 patches", "8 patches"]
  if is_full {
    expect tab.count(role(:alert)) == 1 and tab.stored(:local, "chest") == text
  }

  tab.set_storage_full(false)
  tab.click("Begin a new quilt")
  expect seeds_of(saved_chest(tab)) == [13, 7, 8] and tab.stored(:local, "chest.unread") == text
}

test "an open chest shows the sound records of whatever another tab saves" {
  tab = open_damaged("nonsense")
  tab.click("Cedar chest")
  tab.hide()
  tab.store(:local, "chest", chest_with("null", 0), is_heard: each(true, false))
  tab.show()
  expect tab.texts(css("dialog small")) == ["7 patches", "8 patches"]
}

test "text that isn't a list of quilts is set aside whole, and the chest starts again" {
  whole = text_of(keepsakes(2, 7))
  text: Text = each("nonsense", "[]", `{"quilts":7}`, whole.first_bytes(whole.size - 1))
  tab = open_damaged(text)
  expect chest_sizes(tab) == []
  see_keepsake_and_reload(tab)
  expect seeds_of(saved_chest(tab)) == [13] and tab.stored(:local, "chest.unread") == text
}

test "a tab whose chest is overwritten with nonsense saves again the keepsakes that it has" {
  tab = open_game(nearly_done(), keepsakes(2, 7))
  tab.click("See the keepsake")
  wait(2s)
  tab.store(:local, "chest", "nonsense", is_heard: each(true, false))
  tab.click("Begin a new quilt")
  tab.store(:local, "game", json.encode(finished_record(14, 6)))
  tab.click("Begin a new quilt")
  expect seeds_of(saved_chest(tab)) == [14, 13, 1, 2]
    and tab.stored(:local, "chest.unread") == "nonsense"
}
