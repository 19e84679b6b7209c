// How the next patch is designed. Each generation borrows more than the last.
import random { Rng }
import ./blocks { Block }
import ./designs { Design, Feature }
import ./fabrics { Accent, Dye, Print }

// `borrowed` is how many features a newcomer takes from one old favorite. Where `is_all_old`, its
// other features come from the quilt too, so there's no unfamiliar detail to give it away.
pub table Generation | borrowed: Int | is_all_old: Bool {
  first              | 0             | false
  second             | 2             | false
  third              | 2             | true
  fourth             | 3             | true
}

// Patches are numbered from 0, in order of birth.
pub table generation_of(number: Size) -> Generation {
  0..=5  => :first
  6..=8  => :second
  9..=13 => :third
  else   => :fourth
}

// `favorite` is the number of the older patch that this one takes after.
pub data Patch { design: Design, favorite: Size? = none }

// The patch borrows as much as its generation should, and only from patches that have been seen.
pub spec fn borrows_from(patch: Patch, seen: [Patch]) -> Bool {
  generation = generation_of(seen.size)
  takes_after_favorite = match patch.favorite {
    some(number) =>
      number < seen.size and patch.design.likeness(seen[number].design) >= generation.borrowed
    none => generation == :first
  }

  is_all_old = every feature: Feature {
    any older in seen { patch.design.shares(feature, older.design) }
  }

  takes_after_favorite and (is_all_old or not generation.is_all_old)
}

// Returns none once every design that the family could make is on the quilt already.
pub fn invent(seen: [Patch], edit rng: Rng) -> Patch? {
  claim if result is some(patch) {
    every older in seen { older.design != patch.design }
  }

  claim if result is some(patch) { borrows_from(patch, seen) }

  generation = generation_of(seen.size)
  var bases = if generation.is_all_old {
    seen.map(patch => patch.design)
  } else {
    [freshest(seen, edit rng)]
  }

  var loans = loans_for(generation)
  rng.shuffle(edit bases)
  rng.shuffle(edit loans)
  if generation == :first {
    return Patch { design: try bases.first_where(design => is_new(design, seen)) }
  }

  for favorite in favorites(seen, edit rng) {
    for loan in loans {
      for base in bases {
        design = base.borrowing(loan, seen[favorite].design)
        if is_new(design, seen) { return Patch { design, favorite } }
      }
    }
  }

  none
}

fn is_new(design: Design, seen: [Patch]) -> Bool { seen.all(patch => patch.design != design) }

// The sets of features that a favorite may lend.
table loans_for(generation: Generation) -> List<List<Feature>> {
  :first  => []
  :second => [[:print, :dye], [:dye, :accent]]
  :third  => [[:block, :print], [:block, :dye], [:block, :accent]]
  :fourth => [
    [:block, :print, :dye],
    [:block, :print, :accent],
    [:block, :dye, :accent],
    [:print, :dye, :accent],
  ]
}

// Every patch's number, in a random order that leans toward the oldest. It leans away from blocks
// and dyes that have been copied already, or one of them would take over the quilt.
fn favorites(seen: [Patch], edit rng: Rng) -> List<Size> {
  var ranked = List<(Int, Size)>()
  for number, patch in seen {
    copies = seen.count(other => other.design.block == patch.design.block)
    same_dye = seen.count(other => other.design.dye == patch.design.dye)
    handicap = (seen.size + 2 * number) * (copies * same_dye).pow(2)
    ranked.push((rng.between(50, 1000) * handicap, number))
  }

  ranked.sorted().map(((_, number)) => number)
}

// A design whose features have each been used as little as possible.
fn freshest(seen: [Patch], edit rng: Rng) -> Design {
  Design {
    block: least_used(Block.all, seen.map(patch => patch.design.block), edit rng),
    print: least_used(Print.all, seen.map(patch => patch.design.print), edit rng),
    dye: least_used(Dye.all, seen.map(patch => patch.design.dye), edit rng),
    accent: least_used(Accent.all, seen.map(patch => patch.design.accent), edit rng),
  }
}

fn least_used<T: Equal + Copy>(choices: [T], used: [T], edit rng: Rng) -> T {
  shuffled = rng.sample(choices, choices.size)
  shuffled.min_by(choice => used.count(other => other == choice))
    else panic("every feature has choices")
}
