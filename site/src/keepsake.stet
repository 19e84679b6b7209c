// The screen that shows a finished quilt.
import icons { Icon }
import widgets/dialog
import ./annotations { Annotations }
import ./families { Family }
import ./games { Game }
import ./giving
import ./layouts { Layout }
import ./memories { mix_ups }
import ./patch_stories { PatchStories }
import ./portraits { MixUp }
import ./poster
import ./quilt_art { QuiltArt }
import ./register { Register }
import ./scoreboard { Scoreboard }
import ./sending { Sending }
import ./wall { Spot, Wall }
import ./wording

// The children are the buttons that lead away from here.
pub view Keepsake(game: Game, children: view()) {
  var is_sending = false

  <Room game={game}>
    children()
    <button on.click={@is_sending = true}><Icon name={icons.send}/>"Challenge a friend"</button>
    <button class="ghost" on.click={poster.download(game)}>
      <Icon name={icons.download}/>"Save a picture"
    </button>
    <GiveAway game={game}/>
  </Room>
  if @is_sending { <Sending game={game} on.close={@is_sending = false}/> }
  if not game.friends.is_empty() { <Scoreboard game={game}/> }
  <MixUps game={game}/>
  <Register game={game}/>
}

// The quilt on its wall, beside a card that has the children as its buttons.
view Room(game: Game, children: view()) {
  // A touch redraws only two spots while they read this var. With a parameter it would redraw all.
  var chosen: Size? = none
  live layout = Layout(game.quilt.size())
  live family = Family(game.quilt.seed)

  <div class="room keepsake">
    <Wall layout={@layout}>
      <QuiltArt id="keepsake" quilt={game.quilt}><Annotations game={game}/></QuiltArt>
      for place, number in game.quilt.order key place {
        <Spot
          layout={@layout}
          place={place}
          aria-label="{@family.name(number)}’s patch"
          aria-pressed={@chosen == number}
          on.click={@chosen = if @chosen == number { none } else { number }}
        ></Spot>
      }
    </Wall>
    <Card game={game} chosen={@chosen}>children()</Card>
  </div>
}

view Card(game: Game, chosen: Size?, children: view()) {
  live family = Family(game.quilt.seed)

  <section class="label">
    <p class="eyebrow">"A keepsake · {wording.years(@family, game.quilt.size())}"</p>
    <h2 id="headline">"The {@family.surname} Family Quilt"</h2>
    <p class="summary">{wording.summary(game)}</p>
    if not game.friends.is_empty() { <p class="placing">"You came {wording.placing(game)}."</p> }
    <PatchStories game={game} chosen={chosen}/>
    <footer>children()</footer>
  </section>
}

view GiveAway(game: Game) {
  var is_asking = false

  // The question goes when this keepsake does, and is put afresh if it gains a scoreboard.
  task ask {
    run while @is_asking
    restart on game.friends.is_empty()

    is_sure = await dialog.confirm(
      "Give the {Family(game.quilt.seed).surname} quilt away?",
      detail: wording.parting(game),
      accept: "Give it away",
      decline: "Keep it",
      is_destructive: true,
    )

    @is_asking = false
    if is_sure { giving.give_away(game) }
  }

  <button class="ghost quietest" on.click={@is_asking = true}>"Give it away"</button>
}

view MixUps(game: Game) {
  live family = Family(game.quilt.seed)

  <section class="chapter">
    <h2>"The mix-ups"</h2>
    <ol class="mix-ups">
      for i, guess in mix_ups(game.guesses) key i {
        <li class="label">
          <p class="eyebrow">"Thread {i + 1} · {@family.year(guess.newest)}"</p>
          <MixUp quilt={game.quilt} guess={guess}/>
        </li>
      }
    </ol>
  </section>
}
