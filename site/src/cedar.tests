// Saving the chest, with several tabs and with storage that's sometimes full.
import json
import random
import test_tabs { BrowserTab, css, open_tab, role, wait }
import ./friends { Friend }
import ./games { Game }
import ./helpers {
  alder, ann, bellamy, chest_text, contents, cy, dee, finished_record, fooled_by_heirlooms,
  keepsakes, nearly_done, played, seeds_of, silas_is_born,
}
import ./music_box { Speaker }
import ./player {
  Silence, another_tab, ask, chest_pages, chest_sizes, finish, give_it_away, go_on, headline,
  link_of, open_game, patches, play, saved_chest, say_yes, scoreboard, see_keepsake_and_reload,
  take_out, tally, two_tabs,
}
import ./records { Record, record_of }

with test_tabs, Speaker = Silence {}

// If the game's own saves fail, a reload goes back to an earlier round, which can end another way.
test "a quilt that's finished a second way becomes a keepsake too" {
  tab = open_game(played(1, []))
  tab.store(:local, "chest", `{"quilts":[{"seed":1,"touches":[0,0,0],"has_gone_on":true}]}`)
  _ = finish(tab, [3, 0, 0, 0])
  expect chest_sizes(tab) == ["7 patches", "6 patches"]
}

test "a keepsake that couldn't be saved at first is saved once there's room" {
  tab = open_game(played(1, [0, 0, 0]))
  tab.set_storage_full(true)
  tab.click("See the keepsake")
  wait(2s)
  tab.set_storage_full(false)
  tab.click("Begin a new quilt")
  tab.reload()
  expect chest_sizes(tab) == ["6 patches"]
}

// Finishing a game makes its record shorter, so that can be saved when the chest has no room to
// grow.
test "a finished game that never reached the chest goes in before the next begins" {
  tab = open_tab("/")
  tab.store(:local, "game", `{"seed":1,"touches":[0,0,0],"has_gone_on":true}`)
  tab.reload()
  tab.click("Begin a new quilt")
  expect chest_sizes(tab) == ["6 patches"]
}

test "whichever moves find storage full, the first with room saves the game and its keepsake" {
  set_time_limit(120s)
  moves = ["See the keepsake", "Begin a new quilt", "Welcome the next baby", css("#place-0")]
  full_from = each(0..3)
  room_from = each(full_from + 1..4)
  tab = open_game(played(1, [3, 0, 0, 0]))
  for i, move in moves[..room_from + 1] {
    tab.set_storage_full(full_from <= i < room_from)
    tab.click(move)
    wait(2s)
  }

  before = patches(tab)
  tab.reload()
  expect patches(tab) == before and chest_sizes(tab) == ["7 patches"]
}

test "full storage is reported, and costs none of the keepsakes that were saved" {
  tab = open_game(nearly_done(), keepsakes(12, 7))
  tab.set_storage_full(true)
  tab.click("See the keepsake")
  wait(2s)
  expect tab.count(role(:alert)) == 1
    and tab.stored(:local, "chest") == chest_text(keepsakes(12, 7))
  tab.set_storage_full(false)
  tab.click("Begin a new quilt")
  expect seeds_of(saved_chest(tab)) == [13, 1, 2, 3, 4, 5, 6, 7, 8, 9, 10, 11, 12]
}

test "a gift that finds storage full is reported, and is saved at the first move with room" {
  tab = open_game(silas_is_born(), [bellamy, alder])
  take_out(tab, 0)
  tab.set_storage_full(true)
  give_it_away(tab)
  expect tab.count(role(:alert)) == 1 and chest_pages(tab) == ["Alder"]
  tab.set_storage_full(false)
  tab.click(css("#place-0"))
  tab.reload()
  expect chest_pages(tab) == ["Alder"]
}

test "two tabs that finish a game at the same moment put it in the chest once" {
  first = open_tab("/")
  _ = play(first, [0, 0, 0])
  second = open_tab("/")
  first.click("See the keepsake")
  second.click("See the keepsake")
  wait(2s)
  for tab in [first, second] {
    tab.click("Cedar chest")
    expect tab.texts(css("dialog small")) == ["6 patches"]
  }
}

test "a tab that missed another's keepsake doesn't save over it" {
  tab = open_game(nearly_done(), keepsakes(12, 6))
  tab.store(
    :local,
    "chest",
    chest_text(keepsakes(12, 6)).replace(`"seed":1,`, `"seed":99,`),
    is_heard: false,
  )
  see_keepsake_and_reload(tab)
  expect seeds_of(saved_chest(tab)) == [13, 99, 2, 3, 4, 5, 6, 7, 8, 9, 10, 11, 12]
}

test "a yes in a tab that has slept costs nothing that another tab has saved since" {
  tab = open_game(fooled_by_heirlooms(2027, 6))
  ask(tab)
  quilts = [finished_record(1, 7), record_of(fooled_by_heirlooms(2027, 6))]
  tab.store(:local, "chest", chest_text(quilts), is_heard: false)
  tab.store(:local, "game", `{"seed":2,"touches":[3]}`, is_heard: false)
  say_yes(tab)
  tab.reload()
  expect tally(tab) == ["4", "1", "0 of 3"] and saved_chest(tab).quilts == quilts[..1]
}

test "a tab whose chest couldn't be saved still loses what another gives away" {
  first = open_game(silas_is_born(), [bellamy, alder])
  first.store(:local, "game", `{"seed":2027,"touches":[0,0,0]}`)
  first.set_storage_full(true)
  first.click("See the keepsake")
  wait(2s)
  first.set_storage_full(false)
  second = another_tab(2027)
  take_out(first, 1)
  take_out(second, 0)
  give_it_away(second)
  expect headline(first) == "The Marlowe Family Quilt" and chest_pages(first) == ["Marlowe Alder"]
  first.click("Begin a new quilt")
  expect not saved_chest(second).quilts.has(bellamy)
}

// The first tab has finished Marlowe with no room to save it, and now there's room again.
fn after_a_full_moment() -> (BrowserTab, BrowserTab) {
  (first, second) = two_tabs(played(2027, [0, 0, 0]), [bellamy, alder])
  first.set_storage_full(true)
  go_on(first)
  first.set_storage_full(false)
  (first, second)
}

test "a tab that couldn't save a keepsake saves its next, though another has changed the chest" {
  (first, second) = after_a_full_moment()
  take_out(second, chest_sizes(second).size - 1)
  give_it_away(second)
  first.click("Begin a new quilt")
  _ = finish(first, [0, 0, 0])
  latest = headline(first).replace("The ", "").replace(" Family Quilt", "")
  first.click("Begin a new quilt")
  first.reload()
  expect chest_pages(first) == ["{latest} Marlowe Bellamy"]
}

test "a tab that couldn't save a keepsake saves a challenge, though another has changed the chest" {
  (first, second) = after_a_full_moment()
  take_out(second, chest_sizes(second).size - 1)
  give_it_away(second)
  first.visit(link_of(ann))
  first.click("Take the challenge")
  _ = play(first, [3])
  first.reload()
  expect tally(first) == ["4", "1", "5", "0 of 3"] and chest_pages(first) == ["Marlowe Bellamy"]
}

test "a tab that couldn't save a keepsake saves a gift, though another has changed the chest" {
  (first, second) = after_a_full_moment()

  // Simulated storage is too full even for the game's last step, which real storage has room for.
  go_on(second)
  second.click("Begin a new quilt")
  take_out(first, 2)
  give_it_away(first)
  first.reload()
  expect chest_pages(first) == ["Marlowe Bellamy"]
}

// Takes Dee's challenge to this quilt, and plays it to its keepsake.
fn finish_challenge(tab: BrowserTab, seed: Int) {
  tab.visit(link_of(dee, seed))
  tab.click("Take the challenge")
  _ = finish(tab, [0, 0, 0])
}

test "whichever tab does what, and whenever storage is full, the chest ends up with all of it" {
  set_time_limit(240s)
  var rng = random.new(each(0..20))
  var quilts = [100, 101, 102].map(seed => finished_record(seed, 6))
  (first, second) = two_tabs(Game(2027), quilts)
  tabs = [first, second]

  // A tab is only sure to have the first keepsakes, and those that it has finished.
  var known = [[100, 101, 102].list(), [100, 101, 102].list()]
  for step in 0..10 {
    // Each tab has the last of its moves when there's room.
    is_last = step >= 8
    who = if is_last { step % 2 } else { rng.below(2) }
    first.set_storage_full(not is_last and rng.below(2) == 0)
    place = rng.below(quilts.size + 2)
    if not is_last and place < quilts.size and known[who].has(quilts[place].seed) {
      friend = Friend { ..ann, name: "Friend {step}" }
      tabs[who].visit(link_of(friend, quilts[place].seed))
      quilts[place].friends.push(friend)
      if rng.below(2) == 0 {
        give_it_away(tabs[who])
        _ = quilts.remove(place)
      }
    } else {
      finish_challenge(tabs[who], step)
      quilts.push(Record { ..finished_record(step, 6), friends: [dee] })
      known[who].push(step)
    }
  }

  expect contents(saved_chest(first).quilts) == contents(quilts)
  expect chest_pages(first) == chest_pages(second)
}

test "a chest that's cleared out of the browser isn't put back by a tab that added to it" {
  (tab, _) = two_tabs(Game(2027), [bellamy])
  finish_challenge(tab, 11)
  tab.click("Begin a new quilt")
  tab.store(:local, "chest", none, is_heard: each(true, false))
  finish_challenge(tab, 12)
  expect contents(saved_chest(tab).quilts) == [(12, ["Dee"])]
}

test "friends who tie are in the same order in every tab, though they arrived together" {
  (tab, _) = two_tabs(silas_is_born(), [finished_record(11, 6)])

  // The second time, the keepsake has Ann already as it's taken out.
  for _ in 0..2 { tab.visit(link_of(ann)) }
  theirs = Chest { quilts: [Record { ..finished_record(11, 6), friends: [cy] }] }
  tab.store(:local, "chest", json.encode(theirs))
  for either in [tab, another_tab(2027, link_of(cy))] {
    expect scoreboard(either) == ["1 Cy 5", "1 Ann 5", "3 You 0"]
  }
}
