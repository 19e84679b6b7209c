// Plays the page as a person would, by remembering what was on it.
import json
import test_tabs { BrowserTab, css, open_blank_tab, open_tab, wait }
import ./chests { Chest }
import ./friends { Friend }
import ./games { Game }
import ./helpers { chest_text, flawless }
import ./music_box { Note, Speaker }
import ./records { Record, record_of }

pub data Silence {}

pub Silence is Speaker {
  fn play(self, _phrase: [Note]) {}
}

// Opens the page where this game was saved, and these quilts are in the chest. Each seed has a
// browser of its own, unless one is named.
pub fn open_game(game: Game, quilts: List<Record> = [], browser: Str? = none) -> BrowserTab {
  tab = open_blank_tab(browser: browser else "seed {game.quilt.seed}")
  tab.store(:local, "game", json.encode(record_of(game)))
  if not quilts.is_empty() { tab.store(:local, "chest", chest_text(quilts)) }
  tab.visit("/")
  tab
}

// Opens a second tab in the browser that `open_game` used for this seed.
pub fn another_tab(seed: Int, address: Str = "/") -> BrowserTab {
  open_tab(address, browser: "seed {seed}")
}

pub fn two_tabs(game: Game, quilts: List<Record> = []) -> (BrowserTab, BrowserTab) {
  (open_game(game, quilts), another_tab(game.quilt.seed))
}

// The description of the patch in each place.
pub fn patches(tab: BrowserTab) -> List<Text> {
  List.filled_by(tab.count(css(".spot")), place => tab.name_of(css("#place-{place}")))
}

pub fn touch(tab: BrowserTab, patch: Str) { tab.click(css(".spot[aria-label=\"{patch}\"]")) }

// Waits for the last press's burst to end, since the next may be on the same spot.
pub fn pause() { wait(500ms) }

// Goes on to the next round, and returns the one patch that wasn't there before.
pub fn next_birth(tab: BrowserTab) -> Text {
  before = patches(tab)
  pause()
  tab.click("Welcome the next baby")
  wait(1100ms)
  after = patches(tab)
  added = after.filter(patch => not before.has(patch))
  expect added.size == 1 and after.size == before.size + 1 and before.all(patch => after.has(patch))
  added[0]
}

// Touches the patch that has this number in this seed's quilt, after a pause.
pub fn guess(tab: BrowserTab, seed: Int, number: Int) {
  quilt = flawless(seed, 9).quilt
  pause()
  touch(tab, quilt.patches[number].design.description())
}

// Presses the story's button, whatever it says, and waits for the resewing.
pub fn go_on(tab: BrowserTab) {
  pause()
  tab.click(css(".story button"))
  wait(2s)
}

pub fn tally(tab: BrowserTab) -> List<Text> { tab.texts(css(".tally dd")) }

pub fn headline(tab: BrowserTab) -> Text { tab.texts(css("#headline"))[0] }

// The names and the patches of a family's babies, in order of birth.
pub data Babies { names: List<Text>, patches: List<Text> }

// Plays from the opening screen, touching the patch with each of these numbers in turn.
pub fn play(tab: BrowserTab, touches: [Int]) -> Babies {
  var babies = heirlooms(tab)
  for number in touches {
    babies.patches.push(next_birth(tab))
    babies.names.push(headline(tab).replace(" is born", ""))
    touch(tab, babies.patches[number])
  }

  babies
}

// The welcome names the first three in order of birth.
fn heirlooms(tab: BrowserTab) -> Babies {
  (names, shown) = (tab.texts(css(".mark")), patches(tab))
  welcome = tab.texts(css(".story"))[0]
  places = [0, 1, 2].sorted_by(place => welcome.find_bytes(names[place]) else panic("unnamed"))
  Babies { names: places.map(place => names[place]), patches: places.map(place => shown[place]) }
}

pub fn finish(tab: BrowserTab, touches: [Int]) -> Babies {
  babies = play(tab, touches)
  pause()
  tab.click("See the keepsake")
  wait(1100ms)
  babies
}

pub fn see_keepsake_and_reload(tab: BrowserTab) {
  pause()
  tab.click("See the keepsake")
  wait(2s)
  tab.reload()
}

// The newest patches are 3 to 9. Patch 1 is taken for 5 and for 9, and patch 4 for 7.
pub const sample_game = [3, 4, 1, 6, 4, 8, 1]

// The size of each quilt in the chest, with the latest first.
pub fn chest_sizes(tab: BrowserTab) -> List<Text> {
  tab.click("Cedar chest")
  sizes = tab.texts(css("dialog small"))
  tab.click("Close")
  sizes
}

// The surnames on each page of the chest.
pub fn chest_pages(tab: BrowserTab) -> List<Text> {
  tab.click("Cedar chest")
  var found: List<Text> = [tab.texts(css("dialog li b")).join(" ")]
  while tab.is_visible("Older") {
    tab.click("Older")
    found.push(tab.texts(css("dialog li b")).join(" "))
  }

  tab.click("Close")
  found
}

// The latest keepsake is in place 0.
pub fn take_out(tab: BrowserTab, place: Int) {
  tab.click("Cedar chest")
  for _ in 0..place / 12 { tab.click("Older") }
  tab.click(css("dialog li:nth-child({place % 12 + 1}) button"))
}

// Has the page ask whether to give away the keepsake that it shows.
pub fn ask(tab: BrowserTab) { tab.click(css(".keepsake button", text: "Give it away")) }

pub fn say_yes(tab: BrowserTab) { tab.click(css("dialog button", text: "Give it away")) }

pub fn give_it_away(tab: BrowserTab) {
  ask(tab)
  say_yes(tab)
}

// Each row's place, name and score.
pub fn scoreboard(tab: BrowserTab) -> List<Text> { tab.texts(css(".scoreboard tbody tr")) }

// The address of this player's challenge.
pub fn link_of(friend: Friend, seed: Int = 11) -> Text {
  guesses = friend.touches.map(touched => "{touched}").join("-")
  "/#quilt={seed}&from={friend.name.percent_encode()}&guesses={guesses}"
}

// All that's in storage.
pub fn saves(tab: BrowserTab) -> List<(Text, Text?)> {
  tab.stored_keys(:local).sorted().map(key => (key, tab.stored(:local, key)))
}

pub fn saved_game(tab: BrowserTab) -> Record {
  json.decode<Record>(tab.stored(:local, "game") else "")
}

pub fn saved_chest(tab: BrowserTab) -> Chest {
  json.decode<Chest>(tab.stored(:local, "chest") else `{}`)
}
