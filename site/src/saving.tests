// Saving, with several tabs and with storage that's sometimes full.
import json
import random
import test_tabs { BrowserTab, css, wait }
import ./chests { Chest }
import ./friends { Friend }
import ./games { Game }
import ./helpers {
  ann, bo, cy, dee, finished_record, flawless, gone_on, joined, played, restored, seeking,
  silas_is_born,
}
import ./music_box { Speaker }
import ./player {
  Silence, another_tab, chest_pages, chest_sizes, finish, give_away, go_on, headline, link_of,
  open_game, pause, saved_chest, saved_game, saves, scoreboard, take_out, tally, touch, two_tabs,
}
import ./records { Record, record_of }

with test_tabs, Speaker = Silence {}

const bellamy = finished_record(100, 6)
const alder = finished_record(101, 6)

// The first tab has finished Marlowe with no room to save it, and now there's room again.
fn after_a_full_moment() -> (BrowserTab, BrowserTab) {
  (first, second) = two_tabs(played(2027, [0, 0, 0]), [bellamy, alder])
  first.set_storage_full(true)
  go_on(first)
  first.set_storage_full(false)
  (first, second)
}

test "a tab that couldn't save a keepsake saves its next, though another has changed the chest" {
  (first, second) = after_a_full_moment()
  take_out(second, chest_sizes(second).size - 1)
  give_away(second)
  first.click("Begin a new quilt")
  _ = finish(first, [0, 0, 0])
  latest = headline(first).replace("The ", "").replace(" Family Quilt", "")
  first.click("Begin a new quilt")
  first.reload()
  expect chest_pages(first) == ["{latest} Marlowe Bellamy"]
}

test "a tab that couldn't save a keepsake saves a challenge, though another has changed the chest" {
  (first, second) = after_a_full_moment()
  take_out(second, chest_sizes(second).size - 1)
  give_away(second)
  first.visit(link_of(ann))
  first.click("Take the challenge")
  _ = player.play(first, [3])
  first.reload()
  expect tally(first) == ["4", "1", "5", "0 of 3"] and chest_pages(first) == ["Marlowe Bellamy"]
}

test "a tab that couldn't save a keepsake saves a gift, though another has changed the chest" {
  (first, second) = after_a_full_moment()

  // Simulated storage is too full even for the game's last step, which real storage has room for.
  go_on(second)
  second.click("Begin a new quilt")
  take_out(first, 2)
  give_away(first)
  first.reload()
  expect chest_pages(first) == ["Marlowe Bellamy"]
}

// Takes Dee's challenge to this quilt, and plays it to its keepsake.
fn finish_challenge(tab: BrowserTab, seed: Int) {
  tab.visit(link_of(dee, seed))
  tab.click("Take the challenge")
  _ = finish(tab, [0, 0, 0])
}

// Each keepsake's seed, and its friends' names. Both are sorted.
fn contents(quilts: [Record]) -> List<(Int, List<Text>)> {
  quilts.map(quilt => (quilt.seed, quilt.friends.map(friend => friend.name).sorted())).sorted()
}

test "whichever tab does what, and whenever storage is full, the chest ends up with all of it" {
  set_time_limit(240s)
  var rng = random.new(each(0..20))
  var quilts = [100, 101, 102].map(seed => finished_record(seed, 6))
  (first, second) = two_tabs(Game(2027), quilts)
  tabs = [first, second]

  // A tab is only sure to have the first keepsakes, and those that it has finished.
  var known = [[100, 101, 102].list(), [100, 101, 102].list()]
  for step in 0..10 {
    // Each tab has the last of its moves when there's room.
    is_last = step >= 8
    who = if is_last { step % 2 } else { rng.below(2) }
    first.set_storage_full(not is_last and rng.below(2) == 0)
    place = rng.below(quilts.size + 2)
    if not is_last and place < quilts.size and known[who].has(quilts[place].seed) {
      friend = Friend { ..ann, name: "Friend {step}" }
      tabs[who].visit(link_of(friend, quilts[place].seed))
      quilts[place].friends.push(friend)
      if rng.below(2) == 0 {
        give_away(tabs[who])
        _ = quilts.remove(place)
      }
    } else {
      finish_challenge(tabs[who], step)
      quilts.push(Record { ..finished_record(step, 6), friends: [dee] })
      known[who].push(step)
    }
  }

  expect contents(saved_chest(first).quilts) == contents(quilts)
  expect chest_pages(first) == chest_pages(second)
}

test "a chest that's cleared out of the browser isn't put back by a tab that added to it" {
  (tab, _) = two_tabs(Game(2027), [bellamy])
  finish_challenge(tab, 11)
  tab.click("Begin a new quilt")
  tab.store(:local, "chest", none, is_heard: each(true, false))
  finish_challenge(tab, 12)
  expect contents(saved_chest(tab).quilts) == [(12, ["Dee"])]
}

// Touches the patch that has this number in this seed's quilt, after a pause.
fn guess(tab: BrowserTab, seed: Int, number: Int) {
  quilt = flawless(seed, 9).quilt
  pause()
  touch(tab, quilt.patches[number].design.description())
}

// The first tab has touched this patch with no room to save that, and now there's room again.
fn after_an_unsaved_guess(game: Game, number: Int) -> (BrowserTab, BrowserTab) {
  (first, second) = two_tabs(game)
  first.set_storage_full(true)
  guess(first, game.quilt.seed, number)
  first.set_storage_full(false)
  (first, second)
}

test "a tab with an unsaved guess shows the challenge that another has taken, and carries on" {
  (first, second) = after_an_unsaved_guess(silas_is_born(), 0)
  second.visit(link_of(ann))
  second.click("Take the challenge")
  _ = player.play(second, [3, 4])
  expect tally(first) == ["5", "2", "5", "0 of 3"] and first.screen().contains("Ann found it.")
  go_on(first)
  for tab in [first, second] { expect tally(tab) == ["6", "2", "5", "0 of 3"] }
  expect saved_game(first)
    == Record { seed: 11, touches: [3, 4], has_gone_on: true, friends: [ann] }
}

test "a friend who joins in another tab is kept along with an unsaved guess" {
  (first, second) = after_an_unsaved_guess(seeking(11, 6), 1)
  second.visit(link_of(ann))
  go_on(first)
  first.reload()
  expect headline(first) == "Winnie is born" and tally(first) == ["7", "2", "5", "1 of 3"]
}

test "a quilt whose third mistake wasn't saved goes into the chest as it gives way" {
  (first, second) = after_an_unsaved_guess(gone_on(played(2027, [0, 0])), 0)
  guess(second, 2027, 5)
  first.reload()
  expect tally(first) == ["6", "1", "2 of 3"]
  expect saved_chest(first).quilts == [finished_record(2027, 6)]
}

// How a tab comes to know what another has saved.
type News = heard | woken | at_a_move

test "whatever two tabs have played, unsaved guesses stand only if they carry on the saved game" {
  set_time_limit(240s)
  (tab, _) = two_tabs(gone_on(played(11, [0])))
  tab.set_storage_full(true)
  mine = Record { seed: 11, touches: each<List<Size>>([0, 4], [0, 0, 0]), friends: [bo] }
  for round, number in mine.touches[1..] {
    if round > 0 { go_on(tab) }
    guess(tab, 11, number)
  }

  tab.visit(link_of(bo))
  tab.set_storage_full(false)
  (seed, touches, has_gone_on) = each<(Int, List<Size>, Bool)>(
    (11, [0], true),
    (11, [0, 0], true),
    (11, [0, 4, 5], false),
    (11, [0, 1, 2], false),
    (11, [], false),
    (12, [3], false),
  )
  theirs = Record { seed, touches, has_gone_on, friends: [ann] }
  news = each(News.heard, News.woken, News.at_a_move)
  tab.store(:local, "game", json.encode(theirs), is_heard: news == :heard)
  if news == :woken {
    tab.hide()
    tab.show()
  }

  // An empty game has been unpicked and begun again, so it's newer than these guesses.
  is_carried_on =
    seed == 11 and 0 < touches.size < mine.touches.size and mine.touches[..touches.size] == touches
  var expected = if is_carried_on { copy mine } else { copy theirs }
  expected.friends = if seed == 11 { [ann, bo] } else { [ann] }
  if news == :at_a_move {
    go_on(tab)
    if is_carried_on { expected.has_gone_on = true }
  }

  expect saved_game(tab) == expected
  shown = player.patches(tab)
  tab.reload()
  expect player.patches(tab) == shown
  is_in_chest = mine.touches.size == 3 and (not is_carried_on or news == :at_a_move)
  expect saved_chest(tab).quilts.map(quilt => quilt.touches)
    == if is_in_chest { [mine.touches].list() } else { [] }
}

test "no move in a tab that has slept replaces the newer game that it missed" {
  (game, presses) = each<(Game, List<Text>)>(
    (silas_is_born(), [css("#place-0")]),
    (silas_is_born(), ["Start over", "Unpick it"]),
    (played(2027, [3]), ["Welcome the next baby"]),
    (restored(finished_record(2027, 6)), ["Begin a new quilt"]),
  )
  (tab, _) = two_tabs(game)
  newer = Record { seed: 11, touches: [3, 4], friends: [ann] }
  tab.store(:local, "game", json.encode(newer), is_heard: false)
  for target in presses { tab.click(target) }
  wait(2s)
  expect saved_game(tab) == newer and tally(tab) == ["5", "2", "5", "0 of 3"]
}

// They're in an order in which each is still possible after those before it.
type Change = friend_to_game | friend_to_keepsake | gift | next_move

// The tab that's `who`, 0 or 1, has a friend and a gift of its own.
fn make_change(tab: BrowserTab, change: Change, who: Int) {
  match change {
    :next_move => if tab.is_visible("Begin a new quilt") {
      tab.visit(link_of(dee, 12))
      tab.click("Take the challenge")
    } else if tab.is_visible("See the keepsake") {
      go_on(tab)
    } else {
      guess(tab, 11, 0)
    }
    :friend_to_game => tab.visit(link_of([ann, bo][who], 11))
    :friend_to_keepsake => tab.visit(link_of([ann, bo][who], 100))
    :gift => {
      tab.click("Cedar chest")
      tab.click(css("dialog li button", showing: ["Bellamy", "Alder"][who]))
      give_away(tab)
    }
  }

  if tab.is_visible("Put it back in the chest") { tab.click("Put it back in the chest") }
}

// What's saved, apart from the order of friends and gifts.
fn outcome(tab: BrowserTab) -> Text {
  (game, chest) = (saved_game(tab), saved_chest(tab))
  json.encode(Record { ..game, friends: game.friends.sorted_by(friend => friend.name) })
    + json.encode(contents(chest.quilts))
    + json.encode(chest.gifts.sorted_by(gift => gift.seed))
}

test "any two changes that are saved together end as they would have, had they taken turns" {
  set_time_limit(240s)
  game = each(seeking(11, 6), played(11, [0, 0, 0]), restored(finished_record(11, 6)))
  quilts = [record_of(game), bellamy, alder].filter(quilt => quilt.is_keepsake())
  (mine, theirs) = (Change.all[each(0..4)], Change.all[each(0..4)])
  [tab, rival, in_turn] = ["tab", "rival", "in turn"].map(
    browser => open_game(game, quilts, browser)
  ) else panic("there are three")

  // The rival hasn't heard of this tab's change, and its own is saved last.
  before = saves(rival)
  make_change(tab, mine, 0)
  make_change(rival, theirs, 1)
  for (key, text) in saves(rival) {
    if not before.has((key, text)) { tab.store(:local, key, text) }
  }

  turns = [(mine, 0), (theirs, 1)].sorted_by(turn => Int(turn.0))
  for (change, who) in turns {
    // The same move in both tabs is one move.
    if (change, who) != (:next_move, 1) or mine != :next_move { make_change(in_turn, change, who) }
  }

  expect outcome(tab) == outcome(in_turn)
}

test "friends who tie are in the same order in every tab, though they arrived together" {
  (tab, _) = two_tabs(silas_is_born(), [finished_record(11, 6)])

  // The second time, the keepsake has Ann already as it's taken out.
  for _ in 0..2 { tab.visit(link_of(ann)) }
  theirs = Chest { quilts: [Record { ..finished_record(11, 6), friends: [cy] }] }
  tab.store(:local, "chest", json.encode(theirs))
  for either in [tab, another_tab(2027, link_of(cy))] {
    expect scoreboard(either) == ["1 Cy 5", "1 Ann 5", "3 You 0"]
  }
}

test "a tab that slept while its challenge was begun again doesn't bring back the first try" {
  again = Record { seed: 11, friends: [ann] }
  (tab, _) = two_tabs(restored(again))
  _ = player.play(tab, [0, 0])
  tab.hide()
  wait(1m)
  tab.store(:local, "game", json.encode(again), is_heard: false)
  tab.show()
  expect headline(tab) == "Three to remember" and saved_game(tab) == again
}

test "a guess that has long been unsaved outlasts links that load together" {
  game = seeking(11, 6)
  (tab, _) = after_an_unsaved_guess(game, 1)
  wait(1m)
  for friend in [ann, bo] {
    tab.store(:local, "game", json.encode(record_of(joined(game, [friend]))))
  }

  expect saved_game(tab) == Record { seed: 11, touches: [3, 4, 1], friends: [bo, ann] }
}
