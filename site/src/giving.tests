// Giving a keepsake away, as the player sees it.
import json
import test_tabs { BrowserTab, css, open_tab, role, wait }
import ./chests { Chest }
import ./helpers { ann, bo, finished_record, game_of, joined, played }
import ./music_box { Speaker }
import ./player { Silence, chest_sizes, finish, headline, link_of, open_game, saves, tally }
import ./records { Record, record_of }

with test_tabs, Speaker = Silence {}

const for_good = "It will leave the cedar chest for good."

// Seeds 100 to 111, and then Fairweather, which Bo has joined.
fn thirteen() -> List<Record> {
  List.filled_by(12, i => finished_record(100 + i, 6)) + [record_of(joined(game_of(ann), [bo]))]
}

// The player is on seed 2027, where Silas has been born, and has these in the chest.
fn open_with_chest(quilts: List<Record>) -> BrowserTab {
  var game = played(2027, [3, 4])
  game.go_on()
  tab = open_game(game)
  tab.store(:local, "chest", json.encode(Chest { quilts }))
  tab
}

fn another_tab() -> BrowserTab { open_tab("/", browser: "seed 2027") }

// The latest keepsake is in place 0.
fn take_out(tab: BrowserTab, place: Int) {
  tab.click("Cedar chest")
  for _ in 0..place / 12 { tab.click("Older") }
  tab.click(css("dialog li:nth-child({place % 12 + 1}) button"))
}

fn ask(tab: BrowserTab) { tab.click(css(".keepsake button", text: "Give it away")) }

fn say_yes(tab: BrowserTab) { tab.click(css("dialog button", text: "Give it away")) }

fn give_away(tab: BrowserTab) {
  ask(tab)
  say_yes(tab)
}

fn question(tab: BrowserTab) -> List<Text> { tab.texts(css("dialog[open] :is(h2, p)")) }

// The surnames on each page of the chest.
fn pages(tab: BrowserTab) -> List<Text> {
  tab.click("Cedar chest")
  var found: List<Text> = [tab.texts(css("dialog li b")).join(" ")]
  while tab.is_visible("Older") {
    tab.click("Older")
    found.push(tab.texts(css("dialog li b")).join(" "))
  }

  tab.click("Close")
  found
}

fn saved_quilts(tab: BrowserTab) -> List<Record> {
  json.decode<Chest>(tab.stored(:local, "chest") else `{}`).quilts
}

test "giving a keepsake away asks first, and keeping it changes nothing" {
  tab = open_with_chest(thirteen())
  take_out(tab, 0)
  before = (saves(tab), tab.screen())
  answer = each(0..3)
  for _ in 0..2 {
    ask(tab)
    expect question(tab) == ["Give the Bellamy quilt away?", for_good]
    expect tab.texts(css("dialog[open] button")) == ["Keep it", "Give it away"]
    match answer {
      0 => tab.click("Keep it")
      1 => tab.press("escape")
      else => tab.press("enter")
    }

    expect (saves(tab), tab.screen()) == before
  }

  expect headline(tab) == "The Bellamy Family Quilt" and saved_quilts(tab) == thirteen()
}

test "only the Ibarra that was out goes, the others close up, and the game is as it was left" {
  tab = open_with_chest(thirteen())
  before = (tab.stored(:local, "game"), tab.screen())
  take_out(tab, 3)
  give_away(tab)
  expect headline(tab) == "Silas is born" and tally(tab) == ["6", "2", "0 of 3"]
  expect (tab.stored(:local, "game"), tab.screen()) == before
  tab.reload()
  expect pages(tab)
    == ["Bellamy Alder Quill Sutter Kowalski Okafor Marlowe Ibarra Rosen Okafor Sutter Fairweather"]
  expect saved_quilts(tab) == thirteen().filter(quilt => quilt.seed != 103)
  expect chest_sizes(tab)[11..] == ["11 patches", "2nd of 2"]
}

test "a keepsake's scoreboard goes with it" {
  tab = open_with_chest(thirteen())
  take_out(tab, 12)
  ask(tab)
  expect question(tab)
    == ["Give the Fairweather quilt away?", "{for_good} Its scoreboard goes with it."]
  say_yes(tab)
  expect saved_quilts(tab) == thirteen()[..12] and pages(tab).size == 1
}

test "giving away the quilt that was just finished begins a new one, and empties the chest" {
  tab = open_game(played(2027, []))
  _ = finish(tab, [0, 0, 0])
  if each(false, true) { take_out(tab, 0) }
  give_away(tab)
  begun = tab.screen()
  for _ in 0..2 {
    expect headline(tab) == "Three to remember" and tab.screen() == begun
    tab.click("Cedar chest")
    expect tab.has_text(css("dialog"), "It’s empty so far.")
    tab.reload()
  }

  expect json.decode<Record>(tab.stored(:local, "game") else "").seed != 2027
}

test "giving away an earlier keepsake goes back to the one that was just finished" {
  tab = open_with_chest(thirteen()[..2])
  tab.store(:local, "game", `{"seed":2027}`)
  _ = finish(tab, [0, 0, 0])
  take_out(tab, 1)
  give_away(tab)
  expect headline(tab) == "The Marlowe Family Quilt" and pages(tab) == ["Marlowe Alder"]
}

test "another game of the same quilt stays in the chest, or can still be finished" {
  tab = open_with_chest([finished_record(2027, 6), finished_record(2027, 7)])
  take_out(tab, 0)
  give_away(tab)
  expect headline(tab) == "Silas is born" and chest_sizes(tab) == ["7 patches"]
  tab.store(:local, "game", `{"seed":2027}`)
  _ = finish(tab, [0, 1, 2])
  expect chest_sizes(tab) == ["6 patches", "7 patches"]
}

test "a keepsake can be given away from a damaged chest, which keeps its other sound records" {
  tab = open_with_chest([])
  text = json.encode(Chest { quilts: thirteen()[..3] }).replace("[\{", "[null,\{")
  tab.store(:local, "chest", text)
  take_out(tab, 1)
  give_away(tab)
  tab.reload()
  expect pages(tab) == ["Bellamy Quill"] and tab.stored(:local, "chest.unread") == text
}

test "a gift that finds storage full is reported, and is saved at the first move with room" {
  tab = open_with_chest(thirteen()[..2])
  take_out(tab, 0)
  tab.set_storage_full(true)
  give_away(tab)
  expect tab.count(role(:alert)) == 1 and pages(tab) == ["Alder"]
  tab.set_storage_full(false)
  tab.click(css("#place-0"))
  tab.reload()
  expect pages(tab) == ["Alder"]
}

test "giving away a keepsake whose game is still the saved one saves the game that followed it" {
  tab = open_game(played(2027, [0, 0, 0]))
  tab.click("See the keepsake")
  wait(2s)
  tab.set_storage_full(true)
  if each(true, false) {
    tab.click("Begin a new quilt")
  } else {
    tab.visit(link_of(bo))
    tab.click("Take the challenge")
  }

  followed = (tally(tab), player.patches(tab))
  tab.set_storage_full(false)
  take_out(tab, 0)
  give_away(tab)
  tab.reload()
  expect (tally(tab), player.patches(tab)) == followed and chest_sizes(tab) == []
}

test "a double click doesn't answer the question that it opens" {
  set_time_limit(120s)
  (width, height) = each((1280, 800), (390, 780), (320, 480))
  tab = open_game(game_of(ann))
  tab.resize(width, height)
  tab.double_click("Give it away")
  wait(1s)
  expect headline(tab) == "The Fairweather Family Quilt"
}
