// Giving a keepsake away, as the player sees it.
import json
import test_tabs { BrowserTab, css, wait }
import ./chests { Chest }
import ./helpers {
  ann, bo, dee, finished_record, fooled_by_heirlooms, game_of, joined, played, silas_is_born,
}
import ./music_box { Speaker }
import ./player {
  Silence, another_tab, ask, chest_pages, chest_sizes, finish, give_it_away, headline, link_of,
  open_game, saved_chest, saved_game, saves, say_yes, scoreboard, take_out, tally,
}
import ./records { Record, record_of }

with test_tabs, Speaker = Silence {}

const for_good = "It will leave the cedar chest for good."

// Seeds 100 to 111, and then Fairweather, which Bo has joined.
fn thirteen() -> List<Record> {
  List.filled_by(12, i => finished_record(100 + i, 6)) + [record_of(joined(game_of(ann), [bo]))]
}

fn question(tab: BrowserTab) -> List<Text> { tab.texts(css("dialog[open] :is(h2, p)")) }

test "giving a keepsake away asks first, and keeping it changes nothing" {
  tab = open_game(silas_is_born(), thirteen())
  take_out(tab, 0)
  before = (saves(tab), tab.screen())
  answer = each(0..3)
  for _ in 0..2 {
    ask(tab)
    expect question(tab) == ["Give the Bellamy quilt away?", for_good]
    expect tab.texts(css("dialog[open] button")) == ["Keep it", "Give it away"]
    match answer {
      0 => tab.click("Keep it")
      1 => tab.press("escape")
      else => tab.press("enter")
    }

    expect (saves(tab), tab.screen()) == before
  }

  expect headline(tab) == "The Bellamy Family Quilt" and saved_chest(tab).quilts == thirteen()
}

test "only the Ibarra that was out goes, the others close up, and the game is as it was left" {
  tab = open_game(silas_is_born(), thirteen())
  before = (tab.stored(:local, "game"), tab.screen())
  take_out(tab, 3)
  give_it_away(tab)
  expect headline(tab) == "Silas is born" and tally(tab) == ["6", "2", "0 of 3"]
  expect (tab.stored(:local, "game"), tab.screen()) == before
  tab.reload()
  expect chest_pages(tab)
    == ["Bellamy Alder Quill Sutter Kowalski Okafor Marlowe Ibarra Rosen Okafor Sutter Fairweather"]
  expect saved_chest(tab).quilts == thirteen().filter(quilt => quilt.seed != 103)
  expect chest_sizes(tab)[11..] == ["11 patches", "2nd of 2"]
}

test "a keepsake's scoreboard goes with it" {
  tab = open_game(silas_is_born(), thirteen())
  take_out(tab, 12)
  ask(tab)
  expect question(tab)
    == ["Give the Fairweather quilt away?", "{for_good} Its scoreboard goes with it."]
  say_yes(tab)
  expect saved_chest(tab).quilts == thirteen()[..12] and chest_pages(tab).size == 1
}

test "giving away the quilt that was just finished begins a new one, and empties the chest" {
  tab = open_game(played(2027, []))
  _ = finish(tab, [0, 0, 0])
  if each(false, true) { take_out(tab, 0) }
  give_it_away(tab)
  begun = tab.screen()
  for _ in 0..2 {
    expect headline(tab) == "Three to remember" and tab.screen() == begun
    tab.click("Cedar chest")
    expect tab.has_text(css("dialog"), "It’s empty so far.")
    tab.reload()
  }

  expect saved_game(tab).seed != 2027
}

test "giving away an earlier keepsake goes back to the one that was just finished" {
  tab = open_game(silas_is_born(), thirteen()[..2])
  tab.store(:local, "game", `{"seed":2027}`)
  _ = finish(tab, [0, 0, 0])
  take_out(tab, 1)
  give_it_away(tab)
  expect headline(tab) == "The Marlowe Family Quilt" and chest_pages(tab) == ["Marlowe Alder"]
}

test "another game of the same quilt stays in the chest, or can still be finished" {
  tab = open_game(silas_is_born(), [finished_record(2027, 6), finished_record(2027, 7)])
  take_out(tab, 0)
  give_it_away(tab)
  expect headline(tab) == "Silas is born" and chest_sizes(tab) == ["7 patches"]
  tab.store(:local, "game", `{"seed":2027}`)
  _ = finish(tab, [0, 1, 2])
  expect chest_sizes(tab) == ["6 patches", "7 patches"]
}

test "a yes in one tab closes the other's question, and its next keepsake doesn't undo the gift" {
  set_time_limit(120s)
  first = open_game(silas_is_born(), thirteen())
  second = another_tab(2027)
  for tab in [first, second] {
    take_out(tab, 1)
    ask(tab)
    expect question(tab) == ["Give the Alder quilt away?", for_good]
  }

  say_yes(first)
  for tab in [first, second] {
    expect headline(tab) == "Silas is born" and tab.count(css("dialog[open], [role=alert]")) == 0
    expect chest_pages(tab) == [
      "Bellamy Quill Ibarra Sutter Kowalski Okafor Marlowe Ibarra Rosen Okafor Sutter Fairweather",
    ]
  }

  clara = played(2027, []).quilt.patches[0].design.description()
  for next in ["Welcome the next baby", "Welcome the next baby", "See the keepsake"] {
    player.touch(second, clara)
    second.click(next)
    wait(2s)
  }

  expect chest_pages(second) == [
    "Marlowe Bellamy Quill Ibarra Sutter Kowalski Okafor Marlowe Ibarra Rosen Okafor Sutter",
    "Fairweather",
  ]
  expect chest_sizes(second)[0] == "8 patches"
}

test "two tabs that are asking about different keepsakes each give away their own" {
  first = open_game(silas_is_born(), thirteen()[..4])
  second = another_tab(2027)
  for (tab, place) in [(first, 0), (second, 2)] {
    take_out(tab, place)
    ask(tab)
  }

  say_yes(first)
  expect question(second) == ["Give the Quill quilt away?", for_good]
  say_yes(second)
  for tab in [first, second] { expect chest_pages(tab) == ["Alder Ibarra"] }
}

test "every tab begins the same new quilt when the one that was just finished is given away" {
  first = open_game(played(2027, []))
  _ = finish(first, [0, 0, 0])
  second = another_tab(2027)
  ask(second)
  give_it_away(first)
  expect headline(second) == "Three to remember" and second.screen() == first.screen()
  expect chest_sizes(second) == []
}

test "the question goes if another tab begins a new quilt, and the keepsake stays" {
  first = open_game(fooled_by_heirlooms(2027, 6))
  ask(first)
  another_tab(2027).click("Begin a new quilt")
  expect question(first) == [] and chest_sizes(first) == ["6 patches"]
}

test "the question warns of a scoreboard that another tab has just begun" {
  tab = open_game(silas_is_born(), [record_of(game_of(ann))])
  take_out(tab, 0)
  ask(tab)
  _ = another_tab(2027, link_of(bo))
  expect question(tab)
    == ["Give the Fairweather quilt away?", "{for_good} Its scoreboard goes with it."]
  say_yes(tab)
  expect saved_chest(tab).quilts == []
}

// The text of a chest that has these quilts, and has given one away.
fn after_giving(given: Record, quilts: List<Record> = []) -> Text {
  json.encode(Chest { quilts, gifts: [given.id()] })
}

test "a tab that slept through a gift doesn't bring it back, whatever it does next" {
  given = finished_record(2027, 6)
  tab = open_game(silas_is_born(), [given])
  tab.store(:local, "game", json.encode(given))
  tab.store(:local, "chest", after_giving(given), is_heard: false)
  if each(true, false) { tab.store(:local, "game", `{"seed":1}`, is_heard: false) }
  match each(0..4) {
    0 => tab.click("Begin a new quilt")
    1 => give_it_away(tab)
    2 => tab.reload()
    else => {
      tab.hide()
      tab.show()
    }
  }

  expect headline(tab) == "Three to remember" and chest_sizes(tab) == []
  _ = finish(tab, [3, 0, 0, 0])
  expect chest_sizes(tab) == ["7 patches"]
}

test "an old save of a game that was given away doesn't open" {
  given = finished_record(11, 6)
  tab = open_game(silas_is_born())
  tab.store(:local, "chest", after_giving(given))
  tab.store(:local, "game", json.encode(Record { ..given, has_gone_on: each(true, false) }))
  for _ in 0..2 {
    expect headline(tab) == "Three to remember"
    tab.reload()
  }
}

const fairweather_is_gone = "You gave the Fairweather quilt away"

test "a link neither brings back a quilt that was given away, nor lets it be played again" {
  tab = open_game(silas_is_born(), thirteen()[12..])
  tab.store(:local, "name", `"Ann"`)
  take_out(tab, 0)
  give_it_away(tab)
  before = (saves(tab), tab.screen())
  tab.visit(link_of(each(ann, bo)))
  expect question(tab) == [
    fairweather_is_gone,
    "Nothing has changed. A quilt that you’ve finished can’t be played again.",
  ]
  tab.click("Close")
  expect (saves(tab), tab.screen()) == before

  // The next link takes the notice's place.
  tab.visit(link_of(bo))
  tab.visit(link_of(bo).replace("quilt=11", each("quilt=12", "quilt=abc")))
  expect tab.count(css("dialog[open]")) == 1 and not tab.is_visible(fairweather_is_gone)
}

test "a link that opens the page doesn't join an old save of a game that was given away" {
  tab = open_game(game_of(ann))
  tab.store(:local, "chest", after_giving(record_of(game_of(ann))))
  opened = another_tab(11, link_of(bo))
  expect opened.is_visible(fairweather_is_gone) and saved_game(opened).friends == []
}

test "an invitation doesn't restart a quilt that another tab has since finished and given away" {
  tab = open_game(silas_is_born())
  tab.visit(link_of(bo))
  tab.store(:local, "chest", after_giving(record_of(game_of(ann))), is_heard: each(true, false))
  tab.click("Take the challenge")
  expect tab.is_visible(fairweather_is_gone) and tab.address() == "/"
  tab.click("Close")
  expect headline(tab) == "Silas is born"
}

test "friends still join another game of that quilt, but the player's own link adds nobody" {
  tab = open_game(silas_is_born(), [record_of(game_of(dee)), record_of(game_of(ann))])
  tab.store(:local, "name", `"Ann"`)
  take_out(tab, 1)
  give_it_away(tab)
  for friend in [ann, bo] { tab.visit(link_of(friend)) }
  expect scoreboard(tab) == ["1 Bo 7", "2 You 0"] and saved_chest(tab).quilts.size == 1
}
