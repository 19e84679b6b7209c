// Storage that all of the tabs share.
import json { Json }
import storage

// A slot whose save has failed no longer hears other tabs. So this takes two slots with one key,
// and reads with one and saves with the other. Its owner makes them, since `stet accept` only
// records a key that's written in the call.
pub helper shared<T: Json + Copy + Owned>(reader: storage.slot<T>, writer: storage.slot<T>) {
  // What's in storage, which isn't what was last saved if that failed.
  pub live value = reader.value
  pub live is_unreadable = reader.is_unreadable

  // The page has a notice about it, which only a save takes away.
  pub live has_failed = writer.has_failed

  pub fn read_again() {
    reader.read_again()
    writer.read_again()
  }

  pub fn save(next: T) {
    writer.set(next)
    reader.read_again()
  }
}
