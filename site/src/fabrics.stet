// The cloth in the family's scrap bag. Every dye is dark and every accent is light, so any pair has
// contrast, and a piece of one can't be taken for a piece of the other.

pub const muslin: Literal = "#fbf4e2"

pub table Dye | color: Literal {
  red         | "#ab161c"
  indigo      | "#234aa6"
  green       | "#20664c"
  plum        | "#76297a"
  cinnamon    | "#a76212"
  charcoal    | "#2a292e"
}

pub table Accent | color: Literal {
  yellow         | "#ffd734"
  pink           | "#f9a3bd"
  sky            | "#7fccf0"
  lime           | "#a6cf75"
  orange         | "#f3852f"
  lilac          | "#b097eb"
}

// `fill` refers to a pattern that patch_art.stet draws.
pub table Print | fill: Literal {
  dots          | "url(#print-dots)"
  stripes       | "url(#print-stripes)"
  gingham       | "url(#print-gingham)"
  daisies       | "url(#print-daisies)"
  zigzags       | "url(#print-zigzags)"
  rings         | "url(#print-rings)"
}
