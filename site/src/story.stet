// The label beside the quilt, which says what has happened and what to do next.
import ./games { Game, Guess, heirlooms, mistakes_allowed }
import ./newcomers { generation_of }
import ./patch_art { Swatch }
import ./quilts { Quilt }
import ./session
import ./wording

pub view Story(game: Game) {
  live newest = game.quilt.size() - 1

  <section class="story label">
    <div aria-live="polite">
      <p class="eyebrow">
        "{session.family.year(@newest)} · {generation_of(@newest).name} generation"
      </p>
      <h2 id="headline">{headline(game)}</h2>
      if game.phase == :opening {
        <Welcome/>
      } else if game.phase == :seeking {
        <p class="task">"Touch the patch you’ve never seen before."</p>
        <p class="hint">{wording.hint(generation_of(@newest))}</p>
      } else if game.guesses.last() is some(guess) {
        if guess.is_wrong() {
          <MixUp quilt={game.quilt} guess={guess}/>
        } else {
          <Portrait quilt={game.quilt} number={guess.newest}/>
        }
      }
    </div>
    if game.phase != :seeking {
      <button class="primary" autofocus on.click={session.go_on()}>{next_step(game)}</button>
    }
  </section>
}

fn headline(game: Game) -> Text {
  if game.phase == :seeking {
    return "{session.family.name(game.quilt.size() - 1)} is born"
  }

  guess = game.guesses.last() else return "Three to remember"
  owner = session.family.name(guess.touched)
  if guess.is_wrong() { "No, that one is {owner}’s" } else { "Yes, that’s {owner}’s" }
}

fn next_step(game: Game) -> Str {
  if game.mistakes() == mistakes_allowed { "See the keepsake" } else { "Welcome the next baby" }
}

view Welcome() {
  live children = wording.listed(List.filled_by(heirlooms, number => session.family.name(number)))

  <p>
    "The {session.family.surname} family began this quilt for {@children}. "
    "Each new baby adds one patch, and it’s all resewn in a new order."
  </p>
  <p class="hint">"Look these over, then spot each newcomer. Three mistakes finish the quilt."</p>
}

pub view Portrait(quilt: Quilt, number: Size) {
  live design = quilt.patches[number].design

  <div class="portrait">
    <Swatch design={@design}/>
    <p><b>"{@design.description()}. "</b>{wording.origin(quilt.patches, number, session.family)}</p>
  </div>
}

// The two patches of a wrong guess, side by side and the same way up.
pub view MixUp(quilt: Quilt, guess: Guess) {
  live touched = quilt.patches[guess.touched].design
  live newest = quilt.patches[guess.newest].design

  <div class="mix-up">
    <figure class="touched">
      <Swatch design={@touched}/>
      <figcaption><b>{session.family.name(guess.touched)}</b>" you touched"</figcaption>
    </figure>
    <figure class="newest">
      <Swatch design={@newest}/>
      <figcaption><b>{session.family.name(guess.newest)}</b>" the newest"</figcaption>
    </figure>
    <p>{wording.comparison(@touched, @newest)}</p>
  </div>
}
