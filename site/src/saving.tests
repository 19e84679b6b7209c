// Saving, with several tabs and with storage that's sometimes full.
import json
import test_tabs { BrowserTab, css, open_tab, wait }
import ./chests { Chest }
import ./helpers { ann, finished_record }
import ./music_box { Speaker }
import ./player { Silence, finish, give_away, headline, link_of, take_out, tally }
import ./records { Record }

with test_tabs, Speaker = Silence {}

const bellamy = finished_record(100, 6)
const alder = finished_record(101, 6)

fn two_tabs(game: Record, quilts: List<Record> = []) -> (BrowserTab, BrowserTab) {
  first = test_tabs.open_blank_tab()
  first.store(:local, "game", json.encode(game))
  first.store(:local, "chest", json.encode(Chest { quilts }))
  first.visit("/")
  (first, open_tab("/"))
}

fn go_on(tab: BrowserTab) {
  wait(1s)
  tab.click(css(".story button"))
  wait(2s)
}

fn surnames(tab: BrowserTab) -> List<Text> {
  tab.click("Cedar chest")
  found = tab.texts(css("dialog li b"))
  tab.click("Close")
  found
}

// The first tab has finished Marlowe with no room to save it, and now there's room again.
fn after_a_full_moment() -> (BrowserTab, BrowserTab) {
  (first, second) = two_tabs(Record { seed: 2027, touches: [0, 0, 0] }, [bellamy, alder])
  first.set_storage_full(true)
  go_on(first)
  first.set_storage_full(false)
  (first, second)
}

test "a tab that couldn't save a keepsake saves its next, though another has changed the chest" {
  (first, second) = after_a_full_moment()
  take_out(second, surnames(second).size - 1)
  give_away(second)
  first.click("Begin a new quilt")
  _ = finish(first, [0, 0, 0])
  latest = headline(first).replace("The ", "").replace(" Family Quilt", "")
  first.click("Begin a new quilt")
  first.reload()
  expect surnames(first) == [latest, "Marlowe", "Bellamy"]
}

test "a tab that couldn't save a keepsake saves a challenge, though another has changed the chest" {
  (first, second) = after_a_full_moment()
  take_out(second, surnames(second).size - 1)
  give_away(second)
  first.visit(link_of(ann))
  first.click("Take the challenge")
  _ = player.play(first, [3])
  first.reload()
  expect tally(first) == ["4", "1", "5", "0 of 3"] and surnames(first) == ["Marlowe", "Bellamy"]
}

test "a tab that couldn't save a keepsake saves a gift, though another has changed the chest" {
  (first, second) = after_a_full_moment()

  // Simulated storage is too full even for the game's last step, which real storage has room for.
  go_on(second)
  second.click("Begin a new quilt")
  take_out(first, 2)
  give_away(first)
  first.reload()
  expect surnames(first) == ["Marlowe", "Bellamy"]
}
