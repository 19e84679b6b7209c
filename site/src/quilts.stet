// The quilt, and the rules that it always keeps.
import ./looks { different_designs_look_different, look_different }
import ./newcomers { Patch, borrows_from, has_run_out, invent }
import ./repertoire { designs_end, designs_last }
import ./sewing { are_distinct, chance_for, newcomer_place, resew }

// `patches` is in order of birth. `order` has the number of the patch in each place, as you'd read
// the quilt from its top left corner.
pub type Quilt {
  pub readonly seed: Int,
  pub readonly patches: List<Patch>,
  pub readonly order: List<Size>,
}
  claim every later in 0..@patches.size {
    every earlier in 0..later { @patches[earlier].design != @patches[later].design }
  }
  // Every patch was made from the ones before it.
  claim every number, patch in @patches { borrows_from(patch, @patches[..number]) }
  claim @patches.size <= 1944
  // Every patch has exactly one place.
  claim @order.size == @patches.size
  claim every number in 0..@patches.size { @order.has(number) }
  claim every number in @order { number < @patches.size }
  claim are_distinct(@order)

pub fn Quilt.new(seed: Int) -> Quilt { Quilt { seed, patches: [], order: [] } }

pub fn Quilt.size(self) -> Size { @patches.size }

// Adds a patch and resews the quilt. Returns false if there's no design left to add.
pub fn Quilt.grow(edit self) -> Bool {
  spec size = old @patches.size
  spec place = newcomer_place(old @seed, size)
  claim @seed == old @seed
  claim result == (size < 1944)
  claim if not result { identical(self, old self) and has_run_out(@patches) }

  // There's exactly one more patch, and the old ones are as they were.
  claim if result {
    @patches.size == size + 1 and @patches[..size] == old @patches
  }

  claim if result { borrows_from(@patches[size], old @patches) }

  // Every place was drawn blind, and the old patches are in a different order around the newcomer.
  claim if result { @order == resew(old @order, @seed) }
  claim if result { @order[place] == size }
  claim if result and size >= 2 { @order[..place] + @order[place + 1..] != old @order }

  var rng = chance_for(:design, @seed, @patches.size)
  patch = invent(@patches, edit rng) else {
    proof designs_last(@patches)
    return false
  }

  @order = resew(@order, @seed)
  @patches.push(patch)
  proof designs_end(@patches)
  true
}

// Nobody is ever asked to tell apart two patches that look the same.
pub proof fn no_two_look_alike(quilt: Quilt, a: Size, b: Size) {
  require a < b < quilt.patches.size
  claim look_different(quilt.patches[a].design, quilt.patches[b].design)

  different_designs_look_different(quilt.patches[a].design, quilt.patches[b].design)
}
