// The label beside the quilt, which says what has happened and what to do next.
import ./games { Game }
import ./newcomers { generation_of }
import ./portraits { MixUp, Portrait }
import ./presses
import ./rounds { heirlooms }
import ./scores { reports }
import ./session
import ./wording

pub view Story(game: Game) {
  live newest = game.quilt.size() - 1

  // The browser scrolls to the button as it takes the focus. If the screen is too small for both,
  // the marked patches matter more.
  task keep_quilt_in_view {
    run while game.phase != :seeking

    Window.scroll_into_view("quilt")
  }

  <section class="story label">
    <div aria-live="polite">
      <p class="eyebrow">
        "{session.family.year(@newest)} · {generation_of(@newest).name} generation"
      </p>
      <h2 id="headline">{headline(game)}</h2>
      if game.phase == :opening {
        <Welcome/>
      } else if game.phase == :seeking {
        <p class="task">"Touch the patch you’ve never seen before."</p>
        <p class="hint">{wording.hint(generation_of(@newest))}</p>
      } else if game.guesses.last() is some(guess) {
        if guess.is_wrong() {
          <MixUp quilt={game.quilt} guess={guess}/>
        } else {
          <Portrait quilt={game.quilt} number={guess.newest}/>
        }
      }
      for i, report in reports(game) key i {
        <p class="report">
          <bdi>{report.name}</bdi>{wording.outcome(report.outcome, session.family)}
        </p>
      }
    </div>
    if game.phase != :seeking {
      <button
        class="primary"
        autofocus
        on.click={if presses.consume(event).is_first() { session.go_on() }}
      >
        {next_step(game)}
      </button>
    }
  </section>
}

fn headline(game: Game) -> Text {
  if game.phase == :seeking {
    return "{session.family.name(game.quilt.size() - 1)} is born"
  }

  guess = game.guesses.last() else return "Three to remember"
  owner = session.family.name(guess.touched)
  if guess.is_wrong() { "No, that one is {owner}’s" } else { "Yes, that’s {owner}’s" }
}

fn next_step(game: Game) -> Str {
  if game.is_out_of_chances() { "See the keepsake" } else { "Welcome the next baby" }
}

view Welcome() {
  live children = wording.listed(List.filled_by(heirlooms, number => session.family.name(number)))

  <p>
    "The {session.family.surname} family began this quilt for {@children}. "
    "Each new baby adds one patch, and it’s all resewn in a new order."
  </p>
  <p class="hint">"Look these over, then spot each newcomer. Three mistakes finish the quilt."</p>
}
