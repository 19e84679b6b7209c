// The title, and the buttons beside it.
import icons { Icon }
import widgets/dialog
import ./session

pub view Masthead() {
  <header>
    <h1>"The Newest Patch"</h1>
    if session.game.phase is :seeking | :answered {
      <Tool label="Start over" on.click={ask_to_start_over()}><Icon name={icons.scissors}/></Tool>
    }
  </header>
  <dialog.ConfirmDialog/>
}

// The child is an icon, which is all that a narrow screen shows.
view Tool(label: Str, children: view(), ...button) {
  <button class="ghost" aria-label={label} ...>children()<span>{label}</span></button>
}

action ask_to_start_over() {
  skip if running

  is_sure = await dialog.confirm(
    "Unpick this quilt?",
    detail: "It won’t become a keepsake, and you’ll begin again with a new family.",
    accept: "Unpick it",
    decline: "Keep sewing",
  )

  if is_sure { session.start_over() }
}
