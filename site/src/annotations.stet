// What's sewn onto a finished quilt: a tag on each patch, and a thread for each mix-up.
import ./fabrics { muslin }
import ./families { Family }
import ./games { Game, Guess }
import ./layouts { Layout }
import ./memories { mix_ups, rounds_familiar }
import ./quilts { Quilt }
import ./shapes { Point, side }
import ./wording

const ink = "#33261f"
const red = "#c22f2a"
const gold = "#f0b429"

pub view Annotations(game: Game) {
  live layout = Layout(game.quilt.size())

  <g font-family="Palatino, Georgia, serif" text-anchor="middle">
    for i, guess in mix_ups(game.guesses) key i { <Thread ends={ends_of(game.quilt, guess, i)}/> }
    for place, cell in @layout.places key place {
      <Tag game={game} number={game.quilt.order[place]} at={(cell.middle().0, cell.top() + side)}/>
    }
    for i, guess in mix_ups(game.guesses) key i {
      (touched, newest) = ends_of(game.quilt, guess, i)
      <Button class="touched-{i + 1}" at={touched} label={i + 1} color={red} text_color={muslin}/>
      <Button class="newest-{i + 1}" at={newest} label={i + 1} color={gold} text_color={ink}/>
    }
  </g>
}

// Each mix-up has its own spot on a patch, since one patch can be in all three.
fn ends_of(quilt: Quilt, guess: Guess, index: Int) -> (Point, Point) {
  (anchor(quilt, guess.touched, index), anchor(quilt, guess.newest, index))
}

fn anchor(quilt: Quilt, number: Size, index: Int) -> Point {
  place = quilt.order.find(number) else panic("every patch has a place")
  (x, y) = Layout(quilt.size()).places[place].middle()
  (x + 30 * (index - 1), y - 14 + 16 * (index - 1))
}

view Tag(game: Game, number: Size, at: Point) {
  live was_mistaken = mix_ups(game.guesses).any(guess => guess.touched == number)

  <g class="tag" transform="translate({at.0} {at.1 - 17}) rotate({number * 5 % 7 - 3})">
    <rect x="-33" y="-13" width="67" height="30" rx="2" fill={ink} opacity="0.35"/>
    <rect
      x="-34"
      y="-15"
      width="68"
      height="30"
      rx="2"
      fill="#fffaf0"
      stroke={ink}
      stroke-width="0.4"
    />
    <text y="-2" font-size="13" font-style="italic" fill={ink}>
      {Family(game.quilt.seed).name(number)}
    </text>
    <text y="11" font-size="13" font-weight="bold" fill={if @was_mistaken { red } else { ink }}>
      {wording.rounds(rounds_familiar(game.guesses, number))}
    </text>
  </g>
}

view Thread(ends: (Point, Point)) {
  live curve = slack_curve(ends.0, ends.1)

  <g class="thread" fill="none" stroke-linecap="round">
    <path d={@curve} stroke={ink} stroke-width="6" opacity="0.35" transform="translate(1 2.5)"/>
    <path d={@curve} stroke={muslin} stroke-width="6"/>
    <path d={@curve} stroke={red} stroke-width="3.6" stroke-dasharray="7 4.4"/>
  </g>
}

// The thread bows to one side, by a fraction of its length.
fn slack_curve(from: Point, to: Point) -> Text {
  (across, down) = (to.0 - from.0, to.1 - from.1)
  "M{from.0} {from.1}q{across / 2 - down / 6} {down / 2 + across / 6} {across} {down}"
}

view Button(at: Point, label: Int, color: Literal, text_color: Literal, ...g) {
  <g transform="translate({at.0} {at.1})" ...>
    <circle cx="1" cy="2" r="14" fill={ink} opacity="0.4"/>
    <circle r="13" fill={color} stroke={muslin} stroke-width="2"/>
    <text y="5.5" font-size="16" font-weight="bold" fill={text_color}>{label}</text>
  </g>
}
