import ./games { Game }
import ./patch_art { Fabrics }
import ./quilt_art { QuiltArt }

var game = Game(Random.below(1_000_000_000))

view Page() {
  <main>
    <Fabrics/>
    <QuiltArt quilt={@game.quilt} width="600"></QuiltArt>
  </main>
}
