// Saves the keepsake that's on the page as an SVG file, with a caption.
import browser
import ./families { Family }
import ./games { Game }
import ./layouts { Layout }
import ./wording

const width = 1000
const margin = 60
const caption_height = 150

pub fn download(game: Game) {
  picture = poster(game, fabrics: markup_of("fabrics"), quilt: markup_of("keepsake"))
  name = "{Family(game.quilt.seed).surname.lower_ascii()}-family-quilt.svg"
  Files.download(Files.from_bytes(name, "image/svg+xml", picture.bytes))
}

fn markup_of(id: Str) -> Text {
  element = document.get_element_by_id(id) else panic("the keepsake is on the page")
  XMLSerializer().serialize_to_string(element)
}

// Nothing here needs escaping, since the browser wrote the two drawings and the words are our own.
fn poster(game: Game, fabrics: Str, quilt: Str) -> Text {
  (family, layout) = (Family(game.quilt.seed), Layout(game.quilt.size()))
  quilt_width = width - 2 * margin
  quilt_height = quilt_width * layout.height() / layout.width()
  height = quilt_height + caption_height + 2 * margin

  """
    <svg xmlns="http://www.w3.org/2000/svg" viewBox="0 0 {width} {height}">
      {fabrics}
      <rect width="{width}" height="{height}" fill="#23393f"/>
      <svg x="{margin}" y="{margin}" width="{quilt_width}" height="{quilt_height}">{quilt}</svg>
      <g transform="translate({width / 2} {margin + quilt_height})" fill="#f8f0dd"
          font-family="Palatino, Georgia, serif" text-anchor="middle">
        <text y="76" font-size="42" font-style="italic">
          The {family.surname} Family Quilt, {wording.years(family, game.quilt.size())}
        </text>
        <text y="118" font-size="21">{wording.summary(game)}</text>
        <text y="152" font-size="17" opacity="0.75">
          Tags count the rounds that a patch stayed familiar. Threads join the ones that were confused.
        </text>
      </g>
    </svg>
    """
}
