// The cedar chest that all of the tabs share.
import storage
import ./chests { Chest, salvage }
import ./records { Record }
import ./slots

// One malformed record makes `writer` set the text aside, while `reader` has the sound records.
live reader =
  storage.slot("chest", Chest {}, from_text: salvage, on.outside_change: forget_if_cleared())

live writer = storage.slot("chest", Chest {})
live stored = slots.shared(@reader, @writer)

// A browser has no lock on its storage, so another tab may save without having seen this one's
// save.
live other_tabs = storage.watch("chest", on.outside_change: sync())

// The keepsakes, friends and gifts that this tab has added. They're laid over whatever is stored,
// so neither a failed save nor another tab's can lose them.
var additions = Chest {}

pub live chest = @stored.value.including(@additions)

// What a reload would find.
pub live as_stored = if @stored.is_unreadable { Chest {} } else { @stored.value }

live is_saved = @additions == Chest {} or @chest == @as_stored

pub fn keep(quilt: Record) { add(it => it.keep(quilt)) }

pub fn add(make_change: pure fn(edit Chest)) {
  @stored.read_again()
  make_change(edit @additions)
  save()
}

// Reads what the other tabs have saved, and saves whatever that lacks of this one's.
pub fn sync() {
  @stored.read_again()
  save()
}

fn save() {
  if @is_saved and not @stored.has_failed { return }
  var tidied = copy @chest
  tidied.tidy()
  @stored.save(tidied)
}

// What the player has cleared out of the browser isn't put back.
fn forget_if_cleared() {
  if Storage.get(:local, "chest") is none and not @stored.has_failed { @additions = Chest {} }
}
