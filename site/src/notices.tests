import json
import test_tabs { BrowserTab, css, open_tab, wait }
import ./chests { Chest }
import ./friends { Friend }
import ./games { Game }
import ./helpers { ann, bo, dee, eve, game_of, gone_on, joined, played, silas_is_born }
import ./music_box { Speaker }
import ./player {
  Silence, chest_sizes, finish, headline, link_of, next_birth, open_game, saves, scoreboard, tally,
}
import ./records { record_of }

with test_tabs, Speaker = Silence {}

const marlowe_warning =
  "If you take it, the Marlowe quilt will be unpicked, and won’t become a keepsake."

fn invitation(tab: BrowserTab) -> List<Text> { tab.texts(css("#invitation p")) }

fn warnings(tab: BrowserTab) -> List<Text> { tab.texts(css(".at-stake")) }

test "the first round goes as README.md's example says" {
  tab = open_tab("/#quilt=11&from=Ann&guesses=3-4-5-1-7-0-9-2")
  expect invitation(tab) == ["Ann found 5 newcomers in the Fairweather quilt. Can you find more?"]
  tab.click("Take the challenge")
  expect next_birth(tab) == "Moonrise in plum daisies with sky" and headline(tab) == "Edith is born"
  tab.click(css("#place-2"))
  expect headline(tab) == "Yes, that’s Edith’s" and tab.texts(css(".report")) == ["Ann found it."]
  expect tally(tab) == ["4", "1", "5", "0 of 3"]
}

test "Bo takes Ann's challenge in a fresh browser, and beats her" {
  set_time_limit(120s)
  tab = open_tab(link_of(ann))
  expect invitation(tab) == ["Ann found 5 newcomers in the Fairweather quilt. Can you find more?"]
  tab.click("Take the challenge")
  expect headline(tab) == "Three to remember" and tally(tab) == ["3", "0", "5", "0 of 3"]
  expect tab.address() == "/" and tab.count(css("dialog[open]")) == 0

  quilt = game_of(bo).quilt
  var reports = List<Text>()
  for round, number in bo.touches {
    expect next_birth(tab) == quilt.patches[3 + round].design.description()
    player.touch(tab, quilt.patches[number].design.description())
    if round == 2 { tab.reload() }
    reports += tab.texts(css(".report"))
  }

  expect reports == [
    "Ann found it.",
    "Ann found it.",
    "Ann found it.",
    "Ann took Flora’s for it.",
    "Ann found it.",
    "Ann took Clara’s for it.",
    "Ann found it.",
    "Ann took Jonas’s for it.",
    "Ann’s quilt was already finished.",
    "Ann’s quilt was already finished.",
  ]
  tab.click("See the keepsake")
  wait(2s)
  expect tab.is_visible("You came 1st of 2.")
}

test "the challenge has the same patches, places and turns, whatever anyone guessed" {
  sender = open_game(gone_on(played(11, [3, 4, 5, 1, 7])))
  tab = open_tab(link_of(ann))
  tab.click("Take the challenge")
  _ = player.play(tab, [0, 4, 2, 6, 7])
  _ = next_birth(tab)
  expect player.patches(tab) == player.patches(sender)
  for place in 0..9 {
    piecing = css(".board svg > g:nth-last-child({place + 1}) .piecing")
    expect tab.attribute(piecing, "transform") == sender.attribute(piecing, "transform")
  }
}

test "the invitation has the name as it was typed, and counts one newcomer" {
  tab = open_tab(link_of(Friend { name: "<b>Zoë & Al</b>", touches: [3, 0, 0, 0] }))
  expect invitation(tab)
    == ["<b>Zoë & Al</b> found 1 newcomer in the Fairweather quilt. Can you find more?"]
}

test "the invitation warns of a quilt that's begun, and declining it changes nothing" {
  tab = open_game(each(silas_is_born(), gone_on(Game(2027)), joined(Game(2027), [dee])))
  before = (saves(tab), tab.screen())
  tab.visit(link_of(bo))
  tab.reload()
  expect warnings(tab) == [marlowe_warning]
  if each(true, false) { tab.click("Not now") } else { tab.press("escape") }
  tab.reload()
  expect (saves(tab), tab.screen()) == before

  tab.visit(link_of(bo))
  tab.click("Take the challenge")
  expect tally(tab) == ["3", "0", "7", "0 of 3"] and chest_sizes(tab) == []
}

test "a quilt with three mistakes goes into the chest with its friends, and needs no warning" {
  (friends, shown) = each((0, "6 patches"), (1, "6 patches, 2nd of 2"))
  tab = open_game(joined(played(2027, [0, 0, 0]), [ann][..friends]))
  if each(false, true) {
    tab.click("See the keepsake")
    wait(each(0ms, 2s))
  }

  tab.visit(link_of(bo))
  expect invitation(tab).size == 1
  tab.click("Take the challenge")
  wait(2s)
  tab.reload()
  expect tally(tab) == ["3", "0", "7", "0 of 3"] and chest_sizes(tab).join(", ") == shown
  tab.click("Cedar chest")
  expect tab.texts(css("dialog li b")) == ["Marlowe"]
}

test "a second link takes the place of an invitation" {
  tab = open_tab(link_of(ann))
  tab.visit(link_of(bo))
  expect tab.count(css("dialog[open]")) == 1
  tab.click("Take the challenge")
  expect tally(tab) == ["3", "0", "7", "0 of 3"]
}

test "a damaged link takes the place of an invitation, and leaves the game alone" {
  tab = open_game(silas_is_born())
  tab.visit(link_of(dee, -5))
  expect invitation(tab)
    == ["Dee found 0 newcomers in the Lindgren quilt. Can you find more?", marlowe_warning]
  tab.visit("/#quilt=abc")
  expect tab.texts(css("dialog[open] h2")) == ["This link is damaged"]
  tab.click("Close")
  expect tab.count(css("dialog[open]")) == 0
  expect headline(tab) == "Silas is born" and tally(tab) == ["6", "2", "0 of 3"]
}

test "a challenge that has been unpicked can be taken again" {
  tab = open_game(joined(gone_on(played(11, [3, 0])), [ann]))
  tab.click("Start over")
  tab.click("Unpick it")
  tab.visit(link_of(ann))
  expect invitation(tab) == ["Ann found 5 newcomers in the Fairweather quilt. Can you find more?"]
  tab.click("Take the challenge")
  expect headline(tab) == "Three to remember" and tally(tab) == ["3", "0", "5", "0 of 3"]
  expect chest_sizes(tab) == []
}

test "an invitation doesn't unpick a quilt that another tab has begun, until it has said so" {
  tab = open_game(each(Game(1), played(1, [3])))
  tab.visit(link_of(bo))
  theirs = json.encode(record_of(played(2027, [3])))
  is_heard = each(true, false)
  tab.store(:local, "game", theirs, is_heard: is_heard)
  if not is_heard { tab.click("Take the challenge") }
  expect warnings(tab) == [marlowe_warning] and tab.stored(:local, "game") == theirs
  wait(1s)
  tab.click("Take the challenge")
  expect tally(tab) == ["3", "0", "7", "0 of 3"]
}

test "an invitation doesn't restart a quilt that another tab has since begun or finished" {
  tab = open_game(played(2027, [3]))
  tab.visit(link_of(bo))
  is_heard = each(true, false)
  if each(true, false) {
    tab.store(:local, "game", json.encode(record_of(played(11, [0]))), is_heard: is_heard)
    tab.click("Take the challenge")
    expect tally(tab) == ["4", "0", "7", "1 of 3"]
  } else {
    chest = Chest { quilts: [record_of(game_of(ann))] }
    tab.store(:local, "chest", json.encode(chest), is_heard: is_heard)
    tab.click("Take the challenge")
    expect scoreboard(tab) == ["1 Bo 7", "2 You 5"]
    tab.click("Put it back in the chest")
    expect tally(tab) == ["4", "1", "0 of 3"]
  }
}

test "two tabs that are invited to one quilt both join it" {
  (first, second) = (open_tab(link_of(ann)), open_tab(link_of(bo)))
  first.click("Take the challenge")
  expect warnings(second) == []
  second.click("Take the challenge")
  _ = finish(first, [0, 0, 0])
  for tab in [first, second] { expect scoreboard(tab) == ["1 Bo 7", "2 Ann 5", "3 You 0"] }
}

test "a friend who found 900 can be challenged on the smallest phone" {
  set_time_limit(120s)
  tab = open_tab(link_of(eve))
  tab.resize(320, 480)
  expect invitation(tab) == ["Eve found 900 newcomers in the Fairweather quilt. Can you find more?"]
  expect not tab.overflows_horizontally(css("html, dialog"))
  tab.click("Take the challenge")
  expect not tab.overflows_horizontally(css("html, .tally"))
  _ = finish(tab, [0, 0, 0])
  expect scoreboard(tab) == ["1 Eve 900", "2 You 0"] and not tab.overflows_horizontally(css("html"))
}
