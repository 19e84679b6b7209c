// The sentences that the page makes up about patches, keepsakes and friends' games.
import ./designs { Design, Feature }
import ./families { Family }
import ./games { Game, Guess }
import ./memories { mix_ups, rounds_familiar }
import ./newcomers { Generation, Patch }
import ./scores { Outcome, own_place }

pub table hint(generation: Generation) -> Str {
  :first  => "Everything about it is new."
  :second => "It’s a new piecing, cut from old fabrics. Any patch may be turned from now on."
  :third  => "It takes after an old favorite, and you’ve seen every part of it somewhere."
  :fourth => "It differs from an old favorite in just one way."
}

// Joins words as in "a, b and c".
pub fn listed(words: [Text]) -> Text {
  last = words.last() else return ""
  if words.size == 1 { last } else { "{words[..words.size - 1].join(", ")} and {last}" }
}

fn features_where(holds: fn(Feature) -> Bool) -> Text {
  listed(Feature.all.filter(feature => holds(feature)).map(feature => "{feature.label}"))
}

pub fn comparison(a: Design, b: Design) -> Text {
  match a.likeness(b) {
    0 => "They have nothing in common."
    3 => "They differ only in their {features_where(feature => not a.shares(feature, b))}."
    else => "They share their {features_where(feature => a.shares(feature, b))}."
  }
}

pub fn origin(patches: [Patch], number: Size, family: Family) -> Text {
  favorite = patches[number].favorite else return "It was cut from all new cloth."
  "It {borrowing(patches, number, favorite, family)}."
}

// The rest of a sentence that begins with the patch.
pub fn borrowing(patches: [Patch], number: Size, favorite: Size, family: Family) -> Text {
  design = patches[number].design
  borrowed = features_where(feature => design.shares(feature, patches[favorite].design))
  "borrows its {borrowed} from {family.name(favorite)}’s"
}

// The rest of a sentence that begins with a friend's name.
pub fn outcome(what: Outcome, family: Family) -> Text {
  match what {
    :found => " found it."
    :mistook(number) => " took {family.name(number)}’s for it."
    :had_finished => "’s quilt was already finished."
  }
}

// As in "2nd of 3".
pub fn placing(game: Game) -> Text { "{ordinal(own_place(game))} of {1 + game.friends.size}" }

fn ordinal(number: Int) -> Text { "{number}{ordinal_ending(number / 10 % 10, number % 10)}" }

table ordinal_ending(tens: Int, ones: Int) -> Str {
  1 | _ => "th"
  _ | 1 => "st"
  _ | 2 => "nd"
  _ | 3 => "rd"
  _ | _ => "th"
}

// A row of the scoreboard's dots and crosses, for someone who can't see them.
pub fn misses(finds: [Bool]) -> Text {
  var missed = List<Text>()
  for round, is_found in finds {
    if not is_found { missed.push("{round + 1}") }
  }

  "{rounds(finds.size)}. Missed: {if missed.is_empty() { "none" } else { listed(missed) }}."
}

pub fn rounds(count: Int) -> Text { count.with_noun("round", "rounds") }

pub fn years(family: Family, patches: Int) -> Text { "{family.year(0)}–{family.year(patches - 1)}" }

// The mix-ups that a patch was part of. It's empty if there were none.
pub fn confusions(guesses: [Guess], number: Size, family: Family) -> Text {
  var sentences = List<Text>()
  if mix_ups(guesses).first_where(guess => guess.newest == number) is some(missed) {
    sentences.push("Passed over for {family.name(missed.touched)}’s.")
  }

  taken_for = mix_ups(guesses).filter(guess => guess.touched == number)
  if not taken_for.is_empty() {
    sentences.push("Taken for {listed(taken_for.map(guess => "{family.name(guess.newest)}’s"))}.")
  }

  sentences.join(" ")
}

pub fn summary(game: Game) -> Text {
  "You found {game.found()} of {game.guesses.size} newcomers. "
    + "With {game.quilt.size()} patches, it’s big enough {fit(game.quilt.size())}."
}

// What giving this keepsake away would mean.
pub fn parting(game: Game) -> Text {
  scoreboard = if game.friends.is_empty() { "" } else { " Its scoreboard goes with it." }
  "It will leave the cedar chest for good.{scoreboard}"
}

table fit(patches: Size) -> Str {
  0..=8   => "for a doll’s bed"
  9..=12  => "for a cradle"
  13..=16 => "to warm a lap"
  17..=20 => "for a child’s bed"
  21..=25 => "for a double bed"
  26..=35 => "for a family picnic"
  else    => "to hang in a museum"
}
