// The quilt during play.
import ./games { Game }
import ./layouts { Layout }
import ./marks { mark_of }
import ./preferences
import ./quilt_art { QuiltArt }
import ./session
import ./wall { Spot, Wall }

// A click belongs to the last one's burst if it comes within this many milliseconds.
const burst_gap = 500.0

pub view Board(game: Game) {
  var last_click_at: F64? = none
  live layout = Layout(game.quilt.size())

  // Touching the newest patch again goes on, but not in the burst of clicks that answered. The
  // browser's count isn't enough to tell, since on a touch screen it can go back to 1.
  fn press(place: Size, click_count: Int, at: F64) {
    is_in_burst = click_count > 1 or (@last_click_at is some(last) and at - last < burst_gap)
    @last_click_at = at
    if game.phase == :seeking {
      session.touch(place)
    } else if mark_of(game, game.quilt.order[place]) == :newest and not is_in_burst {
      session.go_on()
    }
  }

  <Wall layout={@layout} class="board" class.gathering={session.is_gathering}>
    <QuiltArt quilt={game.quilt}></QuiltArt>
    for place, number in game.quilt.order key place {
      design = game.quilt.patches[number].design
      mark = mark_of(game, number)
      <Spot
        layout={@layout}
        place={place}
        aria-label={design.description()}
        aria-disabled={session.is_resewing or (game.phase != :seeking and mark != :newest)}
        on.click={press(place, event.click_count, event.time_stamp)}
      >
        if preferences.has_color_names {
          <span class="color-names">
            <ColorName name={design.dye.name}/>", "<ColorName name={design.accent.name}/>
          </span>
        }
        if mark is some(shown) {
          <span class="mark mark-{shown.name}"><span>{session.family.name(number)}</span></span>
        }
      </Spot>
    }
  </Wall>
}

// A small patch has room for just the first three letters.
view ColorName(name: Str) {
  {name[..3]}<span class="ending">{name[3..]}</span>
}
