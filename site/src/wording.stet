// The sentences that the page makes up about patches.
import ./designs { Design, Feature }
import ./families { Family }
import ./newcomers { Generation, Patch }

pub table hint(generation: Generation) -> Str {
  :first  => "Everything about it is new."
  :second => "It’s a new piecing, cut from old fabrics. Any patch may be turned from now on."
  :third  => "It takes after an old favorite, and you’ve seen every part of it somewhere."
  :fourth => "It differs from an old favorite in just one way."
}

// Joins words as in "a, b and c".
pub fn listed(words: [Text]) -> Text {
  last = words.last() else return ""
  if words.size == 1 { last } else { "{words[..words.size - 1].join(", ")} and {last}" }
}

fn features_where(holds: fn(Feature) -> Bool) -> Text {
  listed(Feature.all.filter(feature => holds(feature)).map(feature => "{feature.label}"))
}

pub fn comparison(a: Design, b: Design) -> Text {
  match a.likeness(b) {
    0 => "They have nothing in common."
    3 => "They differ only in their {features_where(feature => not a.shares(feature, b))}."
    else => "They share their {features_where(feature => a.shares(feature, b))}."
  }
}

pub fn origin(patches: [Patch], number: Size, family: Family) -> Text {
  patch = patches[number]
  favorite = patch.favorite else return "It was cut from all new cloth."
  borrowed = features_where(feature => patch.design.shares(feature, patches[favorite].design))
  "It borrows its {borrowed} from {family.name(favorite)}’s."
}
