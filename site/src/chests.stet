// The cedar chest, where finished quilts are kept.
import json { Json }
import ./games { Game }
import ./records { Record }

pub const capacity = 12

// The latest quilt is first. This is read from storage, so a record may not be of a finished game.
pub data Chest { quilts: List<Record> = [] }
pub Chest is Json

pub fn Chest.keepsakes(self) -> List<Game> {
  claim every game in result { game.phase == :finished }
  claim every record in @quilts {
    if record.keepsake() is some(game) { result.has(game) }
  }

  @quilts.filter_map(record => record.keepsake())
}

// A record that can't be shown would take up a keepsake's room.
pub fn Chest.tidy(edit self) {
  claim @quilts == (old @quilts).filter(record => record.keepsake() is not none)

  @quilts.retain(record => record.keepsake() is not none)
}

// When the chest is full, its smallest quilt makes room.
pub fn Chest.keep(edit self, quilt: Record) {
  // No quilt is turned away, and none is given up.
  claim @quilts.has(quilt)
  claim every kept in old @quilts { @quilts.has(kept) }

  spec before = old @quilts
  spec is_there = before.has(quilt)
  claim if is_there { @quilts == before } else { @quilts.first() == quilt }
  claim if not is_there and before.size < 12 { @quilts[1..] == before }

  // Just one quilt is given up, and none that's kept is smaller.
  claim if not is_there and before.size >= 12 {
    any gone in 0..before.size {
      @quilts[1..] == before[..gone] + before[gone + 1..]
        and before.all(other => before[gone].touches.size <= other.touches.size)
    }
  }

  // Two tabs can finish the same game.
  if @quilts.has(quilt) { return }
  if @quilts.size >= capacity { _ = @quilts.remove(oldest_of_smallest(@quilts)) }
  @quilts.insert(0, quilt)
}

fn oldest_of_smallest(quilts: [Record]) -> Size {
  require not quilts.is_empty()
  claim result < quilts.size
  claim every quilt in quilts { quilts[result].touches.size <= quilt.touches.size }

  var smallest: Size = 0
  for i, quilt in quilts {
    if quilt.touches.size <= quilts[smallest].touches.size { smallest = i }
  }

  smallest
}
