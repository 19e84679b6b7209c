// Patches that are shown off the quilt, with a few words about them.
import ./families { Family }
import ./games { Guess }
import ./patch_art { Swatch }
import ./quilts { Quilt }
import ./wording

// Without its picture, it's quicker to draw and takes the same room.
pub view Portrait(quilt: Quilt, number: Size, has_picture: Bool = true) {
  live design = quilt.patches[number].design

  <div class="portrait">
    if has_picture { <Swatch design={@design}/> } else { <div class="no-picture"></div> }
    <p>
      <b>"{@design.description()}. "</b>{wording.origin(quilt.patches, number, Family(quilt.seed))}
    </p>
  </div>
}

// The two patches of a wrong guess, side by side and the same way up, and then the newest's
// favorite.
pub view MixUp(quilt: Quilt, guess: Guess) {
  live family = Family(quilt.seed)
  live touched = quilt.patches[guess.touched].design
  live newest = quilt.patches[guess.newest].design

  <div class="mix-up">
    <figure class="touched">
      <Swatch design={@touched}/>
      <figcaption><b>{@family.name(guess.touched)}</b>" you touched"</figcaption>
    </figure>
    <figure class="newest">
      <Swatch design={@newest}/>
      <figcaption><b>{@family.name(guess.newest)}</b>" the newest"</figcaption>
    </figure>
    <p>{wording.comparison(@touched, @newest)}</p>
  </div>
  if quilt.patches[guess.newest].favorite is some(favorite) {
    <div class="favorite">
      <Swatch design={quilt.patches[favorite].design}/>
      <p>
        "{@family.name(guess.newest)}’s "
        "{wording.borrowing(quilt.patches, guess.newest, favorite, @family)}."
      </p>
    </div>
  }
}
