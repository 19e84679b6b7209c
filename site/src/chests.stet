// The cedar chest, where finished quilts are kept.
import json { Json }
import ./records { Record }

pub const capacity = 12

// The latest quilt is first.
pub data Chest { quilts: List<Record> = [] }
pub Chest is Json

// When the chest is full, its smallest quilt makes room.
pub fn Chest.keep(edit self, quilt: Record) {
  claim @quilts.any(kept => kept.seed == quilt.seed)
  claim if old @quilts.size < capacity {
    every before in old @quilts { @quilts.has(before) }
  }

  claim @quilts.size <= max(capacity, old @quilts.size)

  // Two tabs can finish the same game.
  if @quilts.any(kept => kept.seed == quilt.seed) { return }
  if @quilts.size >= capacity { _ = @quilts.remove(oldest_of_smallest(@quilts)) }
  @quilts.insert(0, quilt)
}

fn oldest_of_smallest(quilts: [Record]) -> Size {
  require not quilts.is_empty()
  claim result < quilts.size
  claim every quilt in quilts { quilts[result].touches.size <= quilt.touches.size }

  var smallest: Size = 0
  for i, quilt in quilts {
    if quilt.touches.size <= quilts[smallest].touches.size { smallest = i }
  }

  smallest
}
