// The cloth in the family's scrap bag. Every dye is dark and every accent is light, so any pair has
// contrast, and a piece of one can't be taken for a piece of the other.

pub const muslin: Literal = "#fbf4e2"

pub table Dye | color: Literal {
  red         | "#b3282d"
  indigo      | "#24479a"
  green       | "#1f6f45"
  plum        | "#7b2d84"
  cinnamon    | "#96591c"
  charcoal    | "#2a292e"
}

pub table Accent | color: Literal {
  yellow         | "#f8d03f"
  pink           | "#f9a3bb"
  sky            | "#7cc9ee"
  lime           | "#a3d35f"
  orange         | "#f78a3c"
  lilac          | "#b39aec"
}

// `fill` refers to a pattern that patch_art.stet draws.
pub table Print | fill: Literal {
  dots          | "url(#print-dots)"
  stripes       | "url(#print-stripes)"
  gingham       | "url(#print-gingham)"
  daisies       | "url(#print-daisies)"
  zigzags       | "url(#print-zigzags)"
  rings         | "url(#print-rings)"
}
