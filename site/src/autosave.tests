// Saving the game, with several tabs and with storage that's sometimes full.
import json
import test_tabs { BrowserTab, css, open_tab, role, wait }
import ./games { Game }
import ./helpers {
  alder, ann, bellamy, bo, contents, dee, finished_record, game_of, gone_on, joined, played,
  restored, seeking, silas_is_born,
}
import ./music_box { Speaker }
import ./player {
  Silence, chest_sizes, finish, give_it_away, go_on, guess, headline, link_of, next_birth,
  open_game, patches, play, saved_chest, saved_game, saves, take_out, tally, touch, two_tabs,
}
import ./records { Record, record_of }

with test_tabs, Speaker = Silence {}

test "a reload keeps the round, and doesn't take back a mistake" {
  tab = open_tab("/")
  _ = play(tab, [3, 0])
  tab.reload()
  expect tally(tab) == ["5", "1", "1 of 3"] and tab.count(css(".mark-mistaken")) == 1
  newest = next_birth(tab)
  before = patches(tab)
  tab.reload()
  expect patches(tab) == before and tab.count(css(".mark")) == 0
  touch(tab, newest)
  expect tally(tab) == ["6", "2", "1 of 3"]
}

test "a damaged save starts a new game" {
  tab = open_tab("/")
  tab.store(:local, "game", each("nonsense", `{"seed":1,"touches":[99]}`))
  tab.reload()
  expect tally(tab) == ["3", "0", "0 of 3"]
}

test "the game can be played to the end when nothing can be saved" {
  tab = open_tab("/")
  tab.set_storage_full(true)
  _ = finish(tab, [0, 0, 0])
  expect tab.count(css(".tag")) == 6
}

test "coming back to a tab doesn't undo the moves that couldn't be saved" {
  tab = open_tab("/")
  _ = play(tab, [3])
  tab.set_storage_full(true)
  for _ in 0..2 { touch(tab, next_birth(tab)) }
  tab.hide()
  tab.show()
  expect tally(tab) == ["6", "3", "0 of 3"]
}

test "a tab whose save is erased while it's resewing still shows its quilt, and can go on" {
  tab = open_game(played(1, [3]))
  tab.click("Welcome the next baby")
  tab.store(:local, "game", none, is_heard: false)
  wait(2s)
  expect tab.count(css(".gathering")) == 0
  _ = next_birth(tab)
  expect tally(tab) == ["5", "1", "0 of 3"]
}

test "a challenge that's taken when storage is full is saved at the first move with room" {
  tab = open_game(played(2027, [0, 0, 0]))
  tab.set_storage_full(true)
  tab.visit(link_of(bo))
  tab.click("Take the challenge")
  expect tab.count(role(:alert)) == 1 and headline(tab) == "Three to remember"
  tab.set_storage_full(false)
  _ = next_birth(tab)
  tab.reload()
  expect tally(tab) == ["4", "0", "7", "0 of 3"] and chest_sizes(tab) == ["6 patches"]
}

test "a quilt that's held back says so, until a move finds room for the last one in the chest" {
  held_back = "This quilt couldn’t be saved yet. The last one had no room in the chest."
  tab = open_game(played(11, ann.touches.map(touched => Int(touched))))
  tab.set_storage_full(true)
  go_on(tab)
  tab.click("Begin a new quilt")
  expect tab.texts(css(".unsaved")) == [held_back]
  tab.set_storage_full(false)
  wait(2s)
  expect tab.texts(css(".unsaved")) == [held_back]

  _ = next_birth(tab)
  expect tab.count(css(".unsaved")) == 0 and saved_chest(tab).quilts == [record_of(game_of(ann))]
  shown = patches(tab)
  tab.reload()
  expect shown.size == 4 and patches(tab) == shown
}

test "giving away a keepsake whose game is still the saved one saves the game that followed it" {
  tab = open_game(played(2027, [0, 0, 0]))
  tab.click("See the keepsake")
  wait(2s)
  tab.set_storage_full(true)
  if each(true, false) {
    tab.click("Begin a new quilt")
  } else {
    tab.visit(link_of(bo))
    tab.click("Take the challenge")
  }

  followed = (tally(tab), patches(tab))
  tab.set_storage_full(false)
  take_out(tab, 0)
  give_it_away(tab)
  tab.reload()
  expect (tally(tab), patches(tab)) == followed and chest_sizes(tab) == []
}

test "two tabs that go on at the same moment add one patch, and share one guess" {
  first = open_tab("/")
  _ = play(first, [3])
  second = open_tab("/")
  first.click("Welcome the next baby")
  wait(200ms)
  second.click("Welcome the next baby")
  wait(2s)
  expect patches(first).size == 5 and patches(second) == patches(first)
  second.click(css("#place-0"))
  wait(1s)
  expect headline(first) == headline(second) and first.is_visible("Welcome the next baby")
}

test "a tab that slept through a mistake catches up, and can't take it back" {
  tab = open_tab("/")
  tab.store(:local, "game", `{"seed":1,"has_gone_on":true}`)
  expect tally(tab) == ["4", "0", "0 of 3"]
  tab.hide()
  tab.store(:local, "game", `{"seed":1,"touches":[0]}`, is_heard: false)
  tab.show()
  expect tally(tab) == ["4", "0", "1 of 3"]
}

test "a tab that's frozen while it's resewing doesn't take back another tab's mistake" {
  tab = open_game(played(1, []))
  tab.click("Welcome the next baby")
  tab.hide()
  tab.store(:local, "game", `{"seed":1,"touches":[0]}`, is_heard: false)
  wait(2s)
  tab.show()
  expect tally(tab) == ["4", "0", "1 of 3"]
}

test "a move that has waited never saves over a newer game" {
  set_time_limit(120s)
  newer = each(
    Record { seed: 2, touches: [3, 4] },
    Record { seed: 1, touches: [0, 0, 0] },
    Record { seed: 1, touches: [0, 0, 0], has_gone_on: true },
  )
  tab = open_game(played(1, [0, 0]))
  tab.click(each("Welcome the next baby", "Start over"))
  wait(each(0ms, 300ms, 700ms))
  tab.hide()
  tab.store(:local, "game", json.encode(newer), is_heard: each(true, false))
  wait(each(0s, 2s))
  tab.show()
  if tab.is_visible("Unpick it") { tab.click("Unpick it") }
  wait(2s)
  expect tab.stored(:local, "game") == json.encode(newer)
}

test "a tab that missed another's move doesn't take it back for a link" {
  tab = open_game(played(11, [3]))
  tab.store(:local, "game", `{"seed":11,"touches":[3,0]}`, is_heard: false)
  tab.visit(link_of(bo))
  tab.reload()
  expect tally(tab) == ["5", "1", "7", "1 of 3"]
}

// The first tab has touched this patch with no room to save that, and now there's room again.
fn after_an_unsaved_guess(game: Game, number: Int) -> (BrowserTab, BrowserTab) {
  (first, second) = two_tabs(game)
  first.set_storage_full(true)
  guess(first, game.quilt.seed, number)
  first.set_storage_full(false)
  (first, second)
}

test "a tab with an unsaved guess shows the challenge that another has taken, and carries on" {
  (first, second) = after_an_unsaved_guess(silas_is_born(), 0)
  second.visit(link_of(ann))
  second.click("Take the challenge")
  _ = play(second, [3, 4])
  expect tally(first) == ["5", "2", "5", "0 of 3"] and first.screen().contains("Ann found it.")
  go_on(first)
  for tab in [first, second] { expect tally(tab) == ["6", "2", "5", "0 of 3"] }
  expect saved_game(first)
    == Record { seed: 11, touches: [3, 4], has_gone_on: true, friends: [ann] }
}

test "a friend who joins in another tab is kept along with an unsaved guess" {
  (first, second) = after_an_unsaved_guess(seeking(11, 6), 1)
  second.visit(link_of(ann))
  go_on(first)
  first.reload()
  expect headline(first) == "Winnie is born" and tally(first) == ["7", "2", "5", "1 of 3"]
}

test "a friend who couldn't be saved goes with the quilt that another tab unpicks" {
  (first, second) = two_tabs(joined(seeking(11, 6), [ann]))
  first.set_storage_full(true)
  first.visit(link_of(bo))
  expect tally(first) == ["6", "2", "7", "0 of 3"]
  first.set_storage_full(false)
  second.click("Start over")
  second.click("Unpick it")
  expect headline(first) == "Three to remember" and patches(first) == patches(second)
  expect tally(first) == ["3", "0", "0 of 3"] and chest_sizes(first) == []
}

test "a quilt whose third mistake wasn't saved goes into the chest as it gives way" {
  (first, second) = after_an_unsaved_guess(gone_on(played(2027, [0, 0])), 0)
  guess(second, 2027, 5)
  first.reload()
  expect tally(first) == ["6", "1", "2 of 3"]
  expect saved_chest(first).quilts == [finished_record(2027, 6)]
}

// How a tab comes to know what another has saved.
type Hearing = heard | woken | at_a_move

test "whatever two tabs have played, unsaved guesses stand only if they carry on the saved game" {
  set_time_limit(240s)
  (tab, _) = two_tabs(gone_on(played(11, [0])))
  tab.set_storage_full(true)
  mine = Record { seed: 11, touches: each<List<Size>>([0, 4], [0, 0, 0]), friends: [bo] }
  for round, number in mine.touches[1..] {
    if round > 0 { go_on(tab) }
    guess(tab, 11, number)
  }

  tab.visit(link_of(bo))
  tab.set_storage_full(false)
  (seed, touches, has_gone_on) = each<(Int, List<Size>, Bool)>(
    (11, [0], true),
    (11, [0, 0], true),
    (11, [0, 4, 5], false),
    (11, [0, 1, 2], false),
    (11, [], false),
    (12, [3], false),
  )
  theirs = Record { seed, touches, has_gone_on, friends: [ann] }
  hearing = each(Hearing.heard, Hearing.woken, Hearing.at_a_move)
  tab.store(:local, "game", json.encode(theirs), is_heard: hearing == :heard)
  if hearing == :woken {
    tab.hide()
    tab.show()
  }

  // An empty game has been unpicked and begun again, so it's newer than these guesses.
  is_carried_on =
    seed == 11 and 0 < touches.size < mine.touches.size and mine.touches[..touches.size] == touches
  var expected = if is_carried_on { copy mine } else { copy theirs }
  expected.friends = if seed == 11 { [ann, bo] } else { [ann] }
  if hearing == :at_a_move {
    go_on(tab)
    if is_carried_on { expected.has_gone_on = true }
  }

  expect saved_game(tab) == expected
  shown = patches(tab)
  tab.reload()
  expect patches(tab) == shown
  is_in_chest = mine.touches.size == 3 and (not is_carried_on or hearing == :at_a_move)
  expect saved_chest(tab).quilts.map(quilt => quilt.touches)
    == if is_in_chest { [mine.touches].list() } else { [] }
}

test "no move in a tab that has slept replaces the newer game that it missed" {
  (game, presses) = each<(Game, List<Text>)>(
    (silas_is_born(), [css("#place-0")]),
    (silas_is_born(), ["Start over", "Unpick it"]),
    (played(2027, [3]), ["Welcome the next baby"]),
    (restored(finished_record(2027, 6)), ["Begin a new quilt"]),
  )
  (tab, _) = two_tabs(game)
  newer = Record { seed: 11, touches: [3, 4], friends: [ann] }
  tab.store(:local, "game", json.encode(newer), is_heard: false)
  for target in presses { tab.click(target) }
  wait(2s)
  expect saved_game(tab) == newer and tally(tab) == ["5", "2", "5", "0 of 3"]
}

// They're in an order in which each is still possible after those before it.
type Change = friend_to_game | friend_to_keepsake | gift | next_move

// The tab that's `who`, 0 or 1, has a friend and a gift of its own.
fn make_change(tab: BrowserTab, change: Change, who: Int) {
  match change {
    :next_move => if tab.is_visible("Begin a new quilt") {
      tab.visit(link_of(dee, 12))
      tab.click("Take the challenge")
    } else if tab.is_visible("See the keepsake") {
      go_on(tab)
    } else {
      guess(tab, 11, 0)
    }
    :friend_to_game => tab.visit(link_of([ann, bo][who], 11))
    :friend_to_keepsake => tab.visit(link_of([ann, bo][who], 100))
    :gift => {
      tab.click("Cedar chest")
      tab.click(css("dialog li button", showing: ["Bellamy", "Alder"][who]))
      give_it_away(tab)
    }
  }

  if tab.is_visible("Put it back in the chest") { tab.click("Put it back in the chest") }
}

// What's saved, apart from the order of friends and gifts.
fn outcome(tab: BrowserTab) -> Text {
  (game, chest) = (saved_game(tab), saved_chest(tab))
  json.encode(Record { ..game, friends: game.friends.sorted_by(friend => friend.name) })
    + json.encode(contents(chest.quilts))
    + json.encode(chest.gifts.sorted_by(gift => gift.seed))
}

test "any two changes that are saved together end as they would have, had they taken turns" {
  set_time_limit(240s)
  game = each(seeking(11, 6), played(11, [0, 0, 0]), restored(finished_record(11, 6)))
  quilts = [record_of(game), bellamy, alder].filter(quilt => quilt.is_keepsake())
  (mine, theirs) = (Change.all[each(0..4)], Change.all[each(0..4)])
  [tab, rival, in_turn] = ["tab", "rival", "in turn"].map(
    browser => open_game(game, quilts, browser)
  ) else panic("there are three")

  // The rival hasn't heard of this tab's change, and its own is saved last.
  before = saves(rival)
  make_change(tab, mine, 0)
  make_change(rival, theirs, 1)
  for (key, text) in saves(rival) {
    if not before.has((key, text)) { tab.store(:local, key, text) }
  }

  turns = [(mine, 0), (theirs, 1)].sorted_by(turn => Int(turn.0))
  for (change, who) in turns {
    // The same move in both tabs is one move.
    if (change, who) != (:next_move, 1) or mine != :next_move { make_change(in_turn, change, who) }
  }

  expect outcome(tab) == outcome(in_turn)
}

test "a tab that slept while its challenge was begun again doesn't bring back the first try" {
  again = Record { seed: 11, friends: [ann] }
  (tab, _) = two_tabs(restored(again))
  _ = play(tab, [0, 0])
  tab.hide()
  wait(1m)
  tab.store(:local, "game", json.encode(again), is_heard: false)
  tab.show()
  expect headline(tab) == "Three to remember" and saved_game(tab) == again
}

test "a guess that has long been unsaved outlasts links that load together" {
  game = seeking(11, 6)
  (tab, _) = after_an_unsaved_guess(game, 1)
  wait(1m)
  for friend in [ann, bo] {
    tab.store(:local, "game", json.encode(record_of(joined(game, [friend]))))
  }

  expect saved_game(tab) == Record { seed: 11, touches: [3, 4, 1], friends: [bo, ann] }
}
