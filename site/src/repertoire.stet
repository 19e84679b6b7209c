// Shows that every family can make just 1,944 designs: the 9 piecings of its first nine patches, in
// any of 6 prints, 6 dyes and 6 accents. So a game's guesses alone say whether it has ended.
import ./designs { Design }
import ./newcomers { Patch, borrows_from, has_run_out }

pub const most_patches = 9 * 6 * 6 * 6

spec fn is_family(seen: [Patch]) -> Bool {
  every number, patch in seen { borrows_from(patch, seen[..number]) }
}

// The design that takes its features from these four patches.
spec fn mix(seen: [Patch], block: Int, print: Int, dye: Int, accent: Int) -> Design {
  Design {
    block: seen[block].design.block,
    print: seen[print].design.print,
    dye: seen[dye].design.dye,
    accent: seen[accent].design.accent,
  }
}

// Each number below 1,944 stands for one mix of the first patches.
spec fn nth_mix(seen: [Patch], n: Int) -> Design {
  mix(seen, n / 216, n / 36 % 6, n / 6 % 6, n % 6)
}

// A family that has run out has made every one of those mixes, and no two of them are the same.
pub proof fn designs_last(seen: [Patch]) {
  require is_family(seen) and has_run_out(seen)
  claim seen.size >= 1944

  designs = seen.map(patch => patch.design)
  prove every n in 0..1944 { designs.has(nth_mix(seen, n)) } by {
    mix_is_taken(seen, n / 216, n / 36 % 6, n / 6 % 6, n % 6)
  }

  prove every m in 0..1944 {
    every n in 0..m { nth_mix(seen, m) != nth_mix(seen, n) }
  } by {
    mixes_differ(seen, m, n)
  }

  pigeonhole(range_list(0, 1944), n => nth_mix(seen, n), designs)
}

proof fn mix_is_taken(seen: [Patch], block: Int, print: Int, dye: Int, accent: Int) {
  require has_run_out(seen)
    and 0 <= block < 9
    and 0 <= print < 6
    and 0 <= dye < 6
    and 0 <= accent < 6
  claim any patch in seen { patch.design == mix(seen, block, print, dye, accent) }

  // It's reached from the patch with that block, by borrowing one feature at a time.
  prove any patch in seen { patch.design == mix(seen, block, print, block, block) }
  prove any patch in seen { patch.design == mix(seen, block, print, dye, block) }
}

proof fn mixes_differ(seen: [Patch], m: Int, n: Int) {
  require is_family(seen) and seen.size >= 9 and 0 <= n < m < 1944
  claim nth_mix(seen, m) != nth_mix(seen, n)
}

// Every piecing is first seen among the first nine patches, so each design has its own rank below
// 1,944.
pub proof fn designs_end(seen: [Patch]) {
  require is_family(seen) and seen.all_distinct(patch => patch.design)
  claim seen.size <= 1944

  if seen.size < 9 { return }
  pigeonhole_in_range(seen, patch => rank(seen, patch.design), 0, 1944)
}

spec fn rank(seen: [Patch], design: Design) -> Int {
  first = seen.find_where(patch => patch.design.block == design.block) else return -1
  216 * first + 36 * Int(design.print) + 6 * Int(design.dye) + Int(design.accent)
}
