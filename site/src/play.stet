// The screen on which the game is played.
import icons { Icon }
import ./board { Board }
import ./games { Game }
import ./rounds { mistakes_allowed }
import ./scores { to_beat }
import ./story { Story }

pub view Play(game: Game) {
  <div class="room play">
    // Each round gets a new board, so that no focus or animation is carried over with a patch.
    <Board key={(game.quilt.seed, game.quilt.size())} game={game}/>
    <Tally game={game}/>
    <Story game={game}/>
  </div>
}

view Tally(game: Game) {
  <dl class="tally">
    <div><dt>"Patches"</dt><dd>{game.quilt.size()}</dd></div>
    <div><dt>"Found"</dt><dd>{game.found()}</dd></div>
    if to_beat(game) is some(most) { <div><dt>"To beat"</dt><dd>{most}</dd></div> }
    <div>
      <dt>"Mistakes"</dt>
      <dd class="mistakes">
        <span class="sr-only">"{game.mistakes()} of {mistakes_allowed}"</span>
        for mistake in 0..mistakes_allowed {
          <span class="cross" class.stitched={mistake < game.mistakes()}>
            if mistake < game.mistakes() { <Icon name={icons.x}/> }
          </span>
        }
      </dd>
    </div>
  </dl>
}
