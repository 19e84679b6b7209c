// The screen that shows a finished quilt.
import icons { Icon }
import widgets/dialog
import ./annotations { Annotations }
import ./families { Family }
import ./games { Game }
import ./giving
import ./layouts { Layout }
import ./memories { mix_ups, rounds_familiar }
import ./portraits { MixUp, Portrait }
import ./poster
import ./quilt_art { QuiltArt }
import ./register { Register }
import ./scoreboard { Scoreboard }
import ./sending { Sending }
import ./wall { Spot, Wall }
import ./wording

// The children are the buttons that lead away from here.
pub view Keepsake(game: Game, children: view()) {
  var chosen: Size? = none
  var is_sending = false
  var is_asking = false
  live layout = Layout(game.quilt.size())
  live family = Family(game.quilt.seed)

  // The question goes when this keepsake does, and is put afresh if it gains a scoreboard.
  task ask_to_give_away {
    run while @is_asking
    restart on game.friends.is_empty()

    is_sure = await dialog.confirm(
      "Give the {@family.surname} quilt away?",
      detail: wording.parting(game),
      accept: "Give it away",
      decline: "Keep it",
      is_destructive: true,
    )

    @is_asking = false
    if is_sure { giving.give_away(game) }
  }

  <div class="room keepsake">
    <Wall layout={@layout}>
      <QuiltArt id="keepsake" quilt={game.quilt}><Annotations game={game}/></QuiltArt>
      for place, number in game.quilt.order key place {
        <Spot
          layout={@layout}
          place={place}
          aria-label="{@family.name(number)}’s patch"
          aria-pressed={@chosen == number}
          on.click={@chosen = if @chosen == number { none } else { number }}
        ></Spot>
      }
    </Wall>
    <section class="label">
      <p class="eyebrow">"A keepsake · {wording.years(@family, game.quilt.size())}"</p>
      <h2 id="headline">"The {@family.surname} Family Quilt"</h2>
      <p class="summary">{wording.summary(game)}</p>
      if not game.friends.is_empty() { <p class="placing">"You came {wording.placing(game)}."</p> }
      <div class="stories">
        <div class="details" aria-live="polite">
          if @chosen is some(number) { <PatchStory game={game} number={number}/> } else { <Key/> }
        </div>
        <div class="spacer"><Key/></div>
        for number in 0..game.quilt.size() {
          <div class="spacer"><PatchStory game={game} number={number} has_picture={false}/></div>
        }
      </div>
      <footer>
        children()
        <button on.click={@is_sending = true}><Icon name={icons.send}/>"Challenge a friend"</button>
        <button class="ghost" on.click={poster.download(game)}>
          <Icon name={icons.download}/>"Save a picture"
        </button>
        <button class="ghost quietest" on.click={@is_asking = true}>"Give it away"</button>
      </footer>
    </section>
  </div>
  if @is_sending { <Sending game={game} on.close={@is_sending = false}/> }
  if not game.friends.is_empty() { <Scoreboard game={game}/> }
  <section class="chapter">
    <h2>"The mix-ups"</h2>
    <ol class="mix-ups">
      for i, guess in mix_ups(game.guesses) key i {
        <li class="label">
          <p class="eyebrow">"Thread {i + 1} · {@family.year(guess.newest)}"</p>
          <MixUp quilt={game.quilt} guess={guess}/>
        </li>
      }
    </ol>
  </section>
  <Register game={game}/>
}

view Key() {
  <p>
    "Each tag counts the rounds that a patch stayed familiar, "
    "until you took it for new or the quilt was done."
  </p>
  <p>
    "Each thread runs from a patch "<span class="touched">"you touched"</span>" to "
    <span class="newest">"the newest"</span>" at the time."
  </p>
  <p class="hint">"Touch any patch for its story."</p>
}

view PatchStory(game: Game, number: Size, has_picture: Bool = true) {
  live family = Family(game.quilt.seed)

  <h3>"{@family.name(number)}, born {@family.year(number)}"</h3>
  <Portrait quilt={game.quilt} number={number} has_picture={has_picture}/>
  <p class="history">
    "Familiar for {wording.rounds(rounds_familiar(game.guesses, number))}. "
    {wording.confusions(game.guesses, number, @family)}
  </p>
}
