// Whose quilt it is. The names and years come from the seed, and have no bearing on the game.
import random
import ./newcomers { generation_of }

const surnames = names_in("""
  Alder Bellamy Castillo Dunmore Eklund Fairweather Galloway Hollis Ibarra Juniper Kowalski Lindgren
  Marlowe Nakamura Okafor Pettibone Quill Rosen Sutter Thibodeaux Underhill Vance Whitlock Yoder
  """)

const old_names = names_in("""
  Ada Amos Clara Cyrus Edith Ezra Flora Gus Hattie Homer Ida Jonas Lottie Mabel Nell Opal Otis Pearl
  Rufus Silas Tillie Vera Walt Winnie
  """)

const newer_names = names_in("""
  Amara Ben Carmen Dev Elena Finn Gloria Hana Imani Jamal June Kai Leo Lucia Maya Mateo Nina Noah
  Omar Priya Quinn Rosa Sam Sofia Theo Uma Vince Wren Yuki Zoe
  """)

// The first babies get old-fashioned names.
const old_fashioned = 12

fn names_in(text: Str) -> List<Text> { text.words().list().map(name => "{name}") }

pub type Family { pub surname: Text, names: List<Text>, founded: Int }

pub fn Family.new(seed: Int) -> Family {
  var rng = random.new(seed)
  Family {
    surname: surnames[rng.below(surnames.size)],
    names: rng.sample(old_names, old_fashioned) + rng.sample(newer_names, newer_names.size),
    founded: rng.between(1875, 1895),
  }
}

// When the names run out, babies are named after their elders.
pub fn Family.name(self, number: Size) -> Text {
  name = @names[number % @names.size]
  match number / @names.size {
    0 => name
    1 => "{name} II"
    elders => "{name} {elders + 1}"
  }
}

pub fn Family.year(self, number: Size) -> Int {
  @founded + number * 5 / 2 + 15 * Int(generation_of(number))
}
