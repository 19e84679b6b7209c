// Where each patch goes when the quilt is resewn. Nothing here can see a design.
import random { Rng }
import ./shapes { Turn }

// Each kind of choice has its own random numbers at each size of quilt, so that none of them tells
// anything about another.
pub type Choice = design | order | place | turns

pub fn chance_for(choice: Choice, seed: Int, size: Size) -> Rng {
  random.stream(seed, size * Choice.all.size + Int(choice))
}

// A fair draw from all the places that the quilt will have once it has grown from `old_size`.
pub fn newcomer_place(seed: Int, old_size: Size) -> Size {
  claim result <= old_size
  claim chance_for.calls.size == 1
  claim before chance_for(choice, from_seed, size) {
    choice == :place and from_seed == seed and size == old_size
  }

  var rng = chance_for(:place, seed, old_size)
  rng.below(old_size + 1)
}

pub spec fn are_distinct(numbers: [Size]) -> Bool {
  every later in 0..numbers.size {
    every earlier in 0..later { numbers[earlier] != numbers[later] }
  }
}

// `order` has the number of the patch in each place. This adds the next number, and moves the rest.
pub fn resew(order: [Size], seed: Int) -> List<Size> {
  proved require are_distinct(order) and not order.has(order.size)
  spec place = newcomer_place(seed, order.size)
  claim result.size == order.size + 1 and result[place] == order.size
  claim are_distinct(result)
  claim every number in order { result.has(number) }
  claim every number in result { number == order.size or order.has(number) }
  claim if order.size >= 2 { result[..place] + result[place + 1..] != order }

  var rng = chance_for(:order, seed, order.size)
  var resewn: List<Size> = order
  rng.shuffle(edit resewn)

  // One patch may stay put. If none could, a look-alike in its favorite's old place would be known
  // for new by its position.
  if resewn == order and order.size >= 2 { resewn.swap(0, 1) }
  resewn.insert(newcomer_place(seed, order.size), order.size)
  resewn
}

// Quilts of this size and up have their patches sewn in any way up.
pub const turned_from = 7

// A turn belongs to a place, whichever patch is in it.
pub fn turns(seed: Int, size: Size) -> List<Turn> {
  var rng = chance_for(:turns, seed, size)
  List.filled_by(size, _ => if size < turned_from { Turn.upright } else { Turn.all[rng.below(4)] })
}
