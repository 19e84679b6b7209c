// How the next patch is designed. Each generation borrows more than the last.
import random { Rng }
import ./blocks { Block }
import ./designs { Design, Feature }
import ./fabrics { Accent, Dye, Print }

// A newcomer takes some features from one old favorite. Where `is_all_old`, its other features come
// from the quilt too, so there's no unfamiliar detail to give it away.
pub table Generation | is_all_old: Bool {
  first              | false
  second             | false
  third              | true
  fourth             | true
}

// Patches are numbered from 0, in order of birth.
pub table generation_of(number: Size) -> Generation {
  0..=5  => :first
  6..=8  => :second
  9..=13 => :third
  else   => :fourth
}

// `favorite` is the number of the older patch that this one takes after.
pub data Patch { design: Design, favorite: Size? = none }

// The patch borrows as much as its generation should, and only from patches that have been seen.
// This is the README's table, and it calls none of the code that it judges.
pub spec fn borrows_from(patch: Patch, seen: [Patch]) -> Bool {
  design = patch.design
  number = patch.favorite else return seen.size < 6 and is_all_new(design, seen)
  if seen.size < 6 or number >= seen.size { return false }
  borrowed = in_common(design, seen[number].design)
  if seen.size < 9 { return borrowed >= 2 and has_new_block(design, seen) }
  if seen.size < 14 { return borrowed >= 2 and is_all_old(design, seen) }
  borrowed == 3 and is_all_old(design, seen)
}

spec fn in_common(a: Design, b: Design) -> Int {
  Int(a.block == b.block)
    + Int(a.print == b.print)
    + Int(a.dye == b.dye)
    + Int(a.accent == b.accent)
}

spec fn is_all_new(design: Design, seen: [Patch]) -> Bool {
  every older in seen { in_common(design, older.design) == 0 }
}

spec fn has_new_block(design: Design, seen: [Patch]) -> Bool {
  every older in seen { older.design.block != design.block }
}

spec fn is_all_old(design: Design, seen: [Patch]) -> Bool {
  seen.any(older => older.design.block == design.block)
    and seen.any(older => older.design.print == design.print)
    and seen.any(older => older.design.dye == design.dye)
    and seen.any(older => older.design.accent == design.accent)
}

// No near twin is left to make.
pub spec fn has_run_out(seen: [Patch]) -> Bool {
  if seen.size < 14 { return false }
  every a in seen {
    every b in seen {
      is_taken(Design { ..a.design, block: b.design.block }, seen)
        and is_taken(Design { ..a.design, print: b.design.print }, seen)
        and is_taken(Design { ..a.design, dye: b.design.dye }, seen)
        and is_taken(Design { ..a.design, accent: b.design.accent }, seen)
    }
  }
}

spec fn is_taken(design: Design, seen: [Patch]) -> Bool {
  any older in seen { older.design == design }
}

// Returns none once every design that the family could make is on the quilt already.
pub fn invent(seen: [Patch], edit rng: Rng) -> Patch? {
  proved require every number, patch in seen { borrows_from(patch, seen[..number]) }
  claim if result is some(patch) {
    every older in seen { older.design != patch.design }
  }

  claim if result is some(patch) { borrows_from(patch, seen) }
  claim if result is none { has_run_out(seen) }

  generation = generation_of(seen.size)
  var bases = if generation.is_all_old {
    seen.map(patch => patch.design)
  } else {
    [freshest(seen, edit rng)]
  }

  var loans = loans_for(generation)
  rng.shuffle(edit bases)
  rng.shuffle(edit loans)
  if generation == :first {
    return Patch { design: try bases.first_where(design => is_new(design, seen)) }
  }

  ranked = favorites(seen, edit rng)
  for at, favorite in ranked {
    invariant every tried in ranked[..at] { is_spent(seen[tried].design, loans, bases, seen) }

    if take_after(seen[favorite].design, loans, bases, seen) is some(design) {
      return Patch { design, favorite }
    }
  }

  prove every a in seen { is_spent(a.design, loans, bases, seen) }
  prove if generation == :second { is_taken(bases[0].borrowing(loans[0], seen[0].design), seen) }
  prove generation != :third by {
    if generation == :third { a_mix_is_left(loans, bases, seen) }
  }

  prove if generation == :fourth { has_run_out(seen) } by { no_twin_is_left(loans, bases, seen) }
  none
}

// The first new design that one of the loans makes from one of the bases.
fn take_after(favorite: Design, loans: [List<Feature>], bases: [Design], seen: [Patch]) -> Design? {
  claim if result is none { is_spent(favorite, loans, bases, seen) }

  for loan in loans {
    for base in bases {
      design = base.borrowing(loan, favorite)
      if is_new(design, seen) { return design }
    }
  }

  none
}

spec fn is_spent(favorite: Design, loans: [List<Feature>], bases: [Design], seen: [Patch]) -> Bool {
  every loan in loans {
    every base in bases { is_taken(base.borrowing(loan, favorite), seen) }
  }
}

proof fn no_twin_is_left(loans: [List<Feature>], bases: [Design], seen: [Patch]) {
  require seen.size >= 14
  require every loan in loans_for(:fourth) { loans.has(loan) }
  require every b in seen { bases.has(b.design) }
  require every a in seen { is_spent(a.design, loans, bases, seen) }
  claim has_run_out(seen)
}

// The first four patches share nothing, so one loan among them makes 16 designs, which is more than
// the third generation has room for.
proof fn a_mix_is_left(loans: [List<Feature>], bases: [Design], seen: [Patch]) {
  require 9 <= seen.size < 14
  require every number, patch in seen { borrows_from(patch, seen[..number]) }
  require every loan in loans_for(:third) { loans.has(loan) }
  require every b in seen { bases.has(b.design) }
  claim not (every a in seen { is_spent(a.design, loans, bases, seen) })

  if not (every a in seen { is_spent(a.design, loans, bases, seen) }) { return }
  prove every later in 0..4 {
    every earlier in 0..later { in_common(seen[later].design, seen[earlier].design) == 0 }
  }

  mixes =
    range_list(0, 16).map(i => seen[i % 4].design.borrowing([:block, :print], seen[i / 4].design))
  prove every mix in mixes { is_taken(mix, seen) }
  pigeonhole(mixes, mix => mix, seen.map(patch => patch.design))
}

fn is_new(design: Design, seen: [Patch]) -> Bool { seen.all(patch => patch.design != design) }

// The sets of features that a favorite may lend.
table loans_for(generation: Generation) -> List<List<Feature>> {
  :first  => []
  :second => [[:print, :dye], [:dye, :accent]]
  :third  => [[:block, :print], [:block, :dye], [:block, :accent]]
  :fourth => [
    [:block, :print, :dye],
    [:block, :print, :accent],
    [:block, :dye, :accent],
    [:print, :dye, :accent],
  ]
}

// Every patch's number, in a random order that leans toward the oldest. It leans away from blocks
// and dyes that have been copied already, or one of them would take over the quilt.
fn favorites(seen: [Patch], edit rng: Rng) -> List<Size> {
  claim every number in 0..seen.size { result.has(number) }

  var ranked = List<(Int, Size)>()
  for number, patch in seen {
    invariant ranked.size == number and every i in 0..number { ranked[i].1 == i }

    copies = seen.count(other => other.design.block == patch.design.block)
    same_dye = seen.count(other => other.design.dye == patch.design.dye)
    handicap = (seen.size + 2 * number) * (copies * same_dye).pow(2)
    ranked.push((rng.between(50, 1000) * handicap, number))
  }

  ranked.sorted().map(((_, number)) => number)
}

// A design whose features have each been used as little as possible.
fn freshest(seen: [Patch], edit rng: Rng) -> Design {
  claim if seen.size < 6 { is_all_new(result, seen) }
  claim if seen.size < 18 { has_new_block(result, seen) }

  Design {
    block: least_used(Block.all, seen.map(patch => patch.design.block), edit rng),
    print: least_used(Print.all, seen.map(patch => patch.design.print), edit rng),
    dye: least_used(Dye.all, seen.map(patch => patch.design.dye), edit rng),
    accent: least_used(Accent.all, seen.map(patch => patch.design.accent), edit rng),
  }
}

fn least_used<T: Equal + Copy>(choices: [T], used: [T], edit rng: Rng) -> T {
  proved require choices.all_distinct(choice => choice)
  claim if used.size < choices.size { not used.has(result) }

  shuffled = rng.sample(choices, choices.size)
  prove if shuffled.all(choice => used.has(choice)) { shuffled.size <= used.size } by {
    pigeonhole(shuffled, choice => choice, used)
  }

  shuffled.min_by(choice => used.count(other => other == choice))
    else panic("every feature has choices")
}
