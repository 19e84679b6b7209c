// Shows that two different designs never look the same, even when turned. The rest of the game can
// then keep its patches apart just by comparing their features.
import ./blocks { Block, Layer }
import ./designs { Design }
import ./motifs { are_unlike_prints }
import ./shades { Color, are_far_apart, different_colors_are_far_apart }
import ./shapes { Turn }

const spots_across = 6
const spots = spots_across * spots_across

// What shows at each spot of a block that's been turned one way.
data Sample { block: Block, turn: Turn, layers: List<Layer> }

fn Sample.is_of(self, block: Block, turn: Turn) -> Bool { @block == block and @turn == turn }

fn Sample.shows_both_fabrics(self) -> Bool {
  @layers.size == spots and @layers.has(:printed) and @layers.has(:plain)
}

// No block or turn is left out, and no block can be turned to match another. The build checks this
// as it works out `catalog`.
data Catalog { samples: List<Sample> }
  where Block.all.all(block => Turn.all.all(turn => samples.any(a => a.is_of(block, turn))))
    and samples.all(a => a.shows_both_fabrics())
    and samples.all(a => samples.all(b => a.block == b.block or a.layers != b.layers))

// Every block at every turn, sampled from the same shapes that the page draws.
const catalog = Catalog {
  samples: Block.all.flat_map(block => {
    Turn.all.map(turn => Sample { block, turn, layers: block.layers(turn, spots_across) })
  }),
}

spec fn color_of(design: Design, layer: Layer) -> Color {
  match layer {
    :muslin => :muslin
    :printed => :dye(design.dye)
    :plain => :accent(design.accent)
  }
}

spec fn show_different_cloth(a: Design, a_layer: Layer, b: Design, b_layer: Layer) -> Bool {
  are_far_apart(color_of(a, a_layer), color_of(b, b_layer))
    or (a_layer == :printed and b_layer == :printed and are_unlike_prints(a.print, b.print))
}

// Whichever way each patch is turned, there's a spot at which they show different cloth.
pub spec fn look_different(a: Design, b: Design) -> Bool {
  every first in catalog.samples {
    every second in catalog.samples {
      if first.block == a.block and second.block == b.block {
        any spot in 0..spots {
          show_different_cloth(a, first.layers[spot], b, second.layers[spot])
        }
      }
    }
  }
}

pub proof fn different_designs_look_different(a: Design, b: Design) {
  claim if a != b { look_different(a, b) } by {
    prove every first in catalog.samples {
      every second in catalog.samples {
        if first.block == a.block and second.block == b.block {
          any spot in 0..spots {
            show_different_cloth(a, first.layers[spot], b, second.layers[spot])
          }
        }
      }
    } by {
      some_spot_differs(a, first, b, second)
    }
  }
}

proof fn some_spot_differs(a: Design, first: Sample, b: Design, second: Sample) {
  require a != b and first.shows_both_fabrics() and second.shows_both_fabrics()
  require a.block == b.block or first.layers != second.layers
  claim any spot in 0..spots {
    show_different_cloth(a, first.layers[spot], b, second.layers[spot])
  }

  prove every spot in 0..spots {
    color_of(a, first.layers[spot]) == color_of(b, second.layers[spot])
      or show_different_cloth(a, first.layers[spot], b, second.layers[spot])
  } by {
    different_colors_are_far_apart(
      color_of(a, first.layers[spot]),
      color_of(b, second.layers[spot]),
    )
  }
}
