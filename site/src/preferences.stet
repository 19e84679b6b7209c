// The player's choices, which are kept in the browser.
import storage

live sound = storage.slot("sound", true)
live color_names = storage.slot("color names", false)
live signature = storage.slot<Text>("name", "")

pub live has_sound = @sound.value
pub live has_color_names = @color_names.value

// The name on the last challenge that the player made. It's empty if there's been none.
pub live name = @signature.value

pub fn toggle_sound() { @sound.set(not @has_sound) }

pub fn toggle_color_names() { @color_names.set(not @has_color_names) }

pub fn remember_name(chosen: Str) { @signature.set(chosen) }
