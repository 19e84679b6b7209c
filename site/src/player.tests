// Plays the page as a person would, by remembering what was on it.
import test_tabs { BrowserTab, css, wait }

// The description of the patch in each place.
pub fn patches(tab: BrowserTab) -> List<Text> {
  List.filled_by(tab.count(css(".spot")), place => tab.name_of(css("#place-{place}")))
}

pub fn touch(tab: BrowserTab, patch: Str) { tab.click(css(".spot[aria-label=\"{patch}\"]")) }

// Goes on to the next round, and returns the one patch that wasn't there before.
pub fn next_birth(tab: BrowserTab) -> Text {
  before = patches(tab)
  tab.click("Welcome the next baby")
  wait(1100ms)
  after = patches(tab)
  added = after.filter(patch => not before.has(patch))
  expect added.size == 1 and after.size == before.size + 1 and before.all(patch => after.has(patch))
  added[0]
}

pub fn tally(tab: BrowserTab) -> List<Text> { tab.texts(css(".tally dd")) }

pub fn headline(tab: BrowserTab) -> Text { tab.texts(css("#headline"))[0] }
