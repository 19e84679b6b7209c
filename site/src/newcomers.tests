import random

fn family(seed: Int, size: Int) -> List<Patch> {
  var rng = random.new(seed), patches = List<Patch>()
  for _ in 0..size {
    patches.push(invent(patches, edit rng) else panic("the designs ran out"))
  }

  patches
}

// The most features that a patch has in common with any one that's older.
fn closest(patches: [Patch], number: Int) -> Int {
  patches[..number].map(older => older.design.likeness(patches[number].design)).max() else 0
}

test "the first six patches have nothing in common" (seed: u32) {
  patches = family(seed, 6)
  for number in 0..6 { expect closest(patches, number) == 0 }
}

test "the next three reuse fabrics in a new block" (seed: u32) {
  patches = family(seed, 9)
  expect Set.of(patches.map(patch => patch.design.block)).size == 9
  for number in 6..9 { expect closest(patches, number) >= 2 }
}

test "the tenth is the first to repeat a block, and from the fifteenth each is a near twin" (
  seed: u32,
) {
  patches = family(seed, 20)
  expect Set.of(patches.map(patch => patch.design.block)).size == 9
  for number in 14..20 { expect closest(patches, number) == 3 }
}

test "the third generation never runs out of designs" {
  for seed in 0..2000 { expect family(seed, 14).size == 14 }
}

test "the designs outlast any player" {
  for seed in 0..3 {
    expect Set.of(family(seed, 300).map(patch => patch.design)).size == 300
  }
}

test "older patches are favorites more often, and any patch can be one" {
  patches = family(1, 6)  // These share nothing, so only their ages count.
  var rng = random.new(1), firsts = List.filled(6, 0)
  for _ in 0..2000 { firsts[favorites(patches, edit rng)[0]] += 1 }
  expect firsts[0] > 2 * firsts[5] and firsts.all(count => count > 50)
}

test "it's rare for one block to fill more than a quarter of the quilt" {
  crowded = List.filled_by(100, seed => family(seed, 20)).count(patches => {
    Block.all.any(block => patches.count(patch => patch.design.block == block) > 5)
  })

  expect crowded <= 5
}

test "it's rare for one dye to fill more than a third of the quilt" {
  crowded = List.filled_by(100, seed => family(seed, 24)).count(patches => {
    Dye.all.any(dye => patches.count(patch => patch.design.dye == dye) > 8)
  })

  expect crowded <= 5
}
