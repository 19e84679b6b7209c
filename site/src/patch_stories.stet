// The part of a keepsake's card that tells the chosen patch's story, or else explains the quilt.
import ./families { Family }
import ./games { Game }
import ./memories { rounds_familiar }
import ./portraits { Portrait }
import ./wording

pub view PatchStories(game: Game, chosen: Size?) {
  <div class="stories">
    <div class="details" aria-live="polite">
      if chosen is some(number) { <PatchStory game={game} number={number}/> } else { <Key/> }
    </div>
    <Spacers game={game}/>
  </div>
}

// Every story lies unseen behind the one that's shown. So the card has just room for the longest,
// and touching a patch doesn't move the buttons below.
view Spacers(game: Game) {
  <div class="spacer"><Key/></div>
  for number in 0..game.quilt.size() {
    <div class="spacer"><PatchStory game={game} number={number} has_picture={false}/></div>
  }
}

view Key() {
  <p>
    "Each tag counts the rounds that a patch stayed familiar, "
    "until you took it for new or the quilt was done."
  </p>
  <p>
    "Each thread runs from a patch "<span class="touched">"you touched"</span>" to "
    <span class="newest">"the newest"</span>" at the time."
  </p>
  <p class="hint">"Touch any patch for its story."</p>
}

view PatchStory(game: Game, number: Size, has_picture: Bool = true) {
  live family = Family(game.quilt.seed)

  <h3>"{@family.name(number)}, born {@family.year(number)}"</h3>
  <Portrait quilt={game.quilt} number={number} has_picture={has_picture}/>
  <p class="history">
    "Familiar for {wording.rounds(rounds_familiar(game.guesses, number))}. "
    {wording.confusions(game.guesses, number, @family)}
  </p>
}
