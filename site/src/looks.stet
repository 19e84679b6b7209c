// Shows that two different designs never look the same, even when turned. The rest of the game can
// then keep its patches apart just by comparing their features.
import ./blocks { Block, Layer }
import ./designs { Design }
import ./fabrics { Accent, Dye, Print }
import ./shapes { Turn }

const spots_across = 6
const spots = spots_across * spots_across

// What shows at each spot of a block that's been turned one way.
data Sample { block: Block, turn: Turn, layers: List<Layer> }

fn Sample.shows_both_fabrics(self) -> Bool {
  @layers.size == spots and @layers.has(:printed) and @layers.has(:plain)
}

// No block can be turned to match another. The build checks this as it works out `catalog`.
data Catalog { samples: List<Sample> }
  where samples.all(a => a.shows_both_fabrics())
    and samples.all(a => samples.all(b => a.block == b.block or a.layers != b.layers))

// Every block at every turn, sampled from the same shapes that the page draws.
const catalog = Catalog {
  samples: Block.all.flat_map(block => {
    Turn.all.map(turn => Sample { block, turn, layers: block.layers(turn, spots_across) })
  }),
}

type Cloth = muslin | printed(Dye, Print) | plain(Accent)

spec fn cloth(design: Design, layer: Layer) -> Cloth {
  match layer {
    :muslin => :muslin
    :printed => :printed(design.dye, design.print)
    :plain => :plain(design.accent)
  }
}

// Whichever way each patch is turned, there's a spot at which they show different cloth.
pub spec fn look_different(a: Design, b: Design) -> Bool {
  every first in catalog.samples {
    every second in catalog.samples {
      if first.block == a.block and second.block == b.block {
        any spot in 0..spots {
          cloth(a, first.layers[spot]) != cloth(b, second.layers[spot])
        }
      }
    }
  }
}

pub proof fn different_designs_look_different(a: Design, b: Design) {
  claim if a != b { look_different(a, b) }
}
