// The player's choices, which are kept in the browser.
import storage

live sound = storage.slot("sound", true)
live color_names = storage.slot("color names", false)

pub live has_sound = @sound.value
pub live has_color_names = @color_names.value

pub fn toggle_sound() { @sound.set(not @has_sound) }

pub fn toggle_color_names() { @color_names.set(not @has_color_names) }
