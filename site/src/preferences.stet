// The player's choices, which are kept in the browser.
import storage

live sound = storage.slot("sound", true)

pub live has_sound = @sound.value

pub fn toggle_sound() { @sound.set(not @has_sound) }
