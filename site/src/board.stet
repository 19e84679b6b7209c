// The quilt during play.
import ./games { Game }
import ./layouts { Layout }
import ./marks { mark_of }
import ./preferences
import ./presses
import ./quilt_art { QuiltArt }
import ./session
import ./wall { Spot, Wall }

pub view Board(game: Game) {
  live layout = Layout(game.quilt.size())

  // Touching the newest patch again goes on.
  fn press(place: Size, click: PointerEvent) {
    if not presses.consume(click).is_first() { return }
    if game.phase == :seeking {
      session.touch(place)
    } else if mark_of(game, game.quilt.order[place]) == :newest {
      session.go_on()
    }
  }

  <Wall layout={@layout} class="board" class.gathering={session.is_gathering}>
    <QuiltArt quilt={game.quilt}></QuiltArt>
    for place, number in game.quilt.order key place {
      design = game.quilt.patches[number].design
      mark = mark_of(game, number)
      <Spot
        layout={@layout}
        place={place}
        aria-label={design.description()}
        aria-disabled={session.is_resewing or (game.phase != :seeking and mark != :newest)}
        on.click={press(place, event)}
      >
        if preferences.has_color_names {
          <span class="color-names">
            <ColorName name={design.dye.name}/>", "<ColorName name={design.accent.name}/>
          </span>
        }
        if mark is some(shown) {
          <span class="mark mark-{shown.name}"><span>{session.family.name(number)}</span></span>
        }
      </Spot>
    }
  </Wall>
}

// A small patch has room for just the first three letters.
view ColorName(name: Str) {
  {name[..3]}<span class="ending">{name[3..]}</span>
}
