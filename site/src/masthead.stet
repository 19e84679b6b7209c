// The title, and the buttons beside it.
import icons { Icon }
import widgets/dialog
import ./autosave
import ./gallery { Gallery }
import ./preferences
import ./session
import ./viewing

pub view Masthead() {
  var is_chest_open = false

  <header>
    <h1>"The Newest Patch"</h1>
    if viewing.taken_out is none and session.can_unpick {
      <Tool label="Start over" on.click={ask_to_start_over()}><Icon name={icons.scissors}/></Tool>
    }
    <Tool label="Cedar chest" on.click={@is_chest_open = true}><Icon name={icons.archive}/></Tool>
    <Tool
      label="Color names"
      aria-pressed={preferences.has_color_names}
      on.click={preferences.toggle_color_names()}
    >
      <Icon name={icons.palette}/>
    </Tool>
    <Tool label="Sound" aria-pressed={preferences.has_sound} on.click={preferences.toggle_sound()}>
      <Icon name={if preferences.has_sound { icons.volume_2 } else { icons.volume_x }}/>
    </Tool>
  </header>

  // The notice about a failed save doesn't come back once it's dismissed.
  if autosave.is_held {
    <p class="unsaved" role="status">
      "This quilt couldn’t be saved yet. The last one had no room in the chest."
    </p>
  }
  if @is_chest_open { <Gallery on.close={@is_chest_open = false}/> }
  <dialog.ConfirmDialog/>
}

// The child is an icon, which is all that a narrow screen shows.
view Tool(label: Str, children: view(), ...button) {
  <button class="ghost" aria-label={label} ...>children()<span>{label}</span></button>
}

action ask_to_start_over() {
  skip if running

  seed = session.game.quilt.seed
  is_sure = await dialog.confirm(
    "Unpick this quilt?",
    detail: "It won’t become a keepsake, and you’ll begin again with a new family.",
    accept: "Unpick it",
    decline: "Keep sewing",
  )

  if is_sure { session.unpick(seed) }
}
