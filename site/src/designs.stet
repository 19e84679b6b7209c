// A patch's design, which is made of four features.
import ./blocks { Block }
import ./fabrics { Accent, Dye, Print }

pub data Design { block: Block, print: Print, dye: Dye, accent: Accent }

pub table Feature | label: Str {
  block           | "piecing"
  print           | "print"
  dye             | "main color"
  accent          | "accent"
}

pub fn Design.shares(self, feature: Feature, other: Design) -> Bool {
  match feature {
    :block => @block == other.block
    :print => @print == other.print
    :dye => @dye == other.dye
    :accent => @accent == other.accent
  }
}

// How many of the four features two designs have in common.
pub fn Design.likeness(self, other: Design) -> Int {
  Feature.all.count(feature => @shares(feature, other))
}

// This design, with some of its features taken from another.
pub fn Design.borrowing(self, features: [Feature], lender: Design) -> Design {
  Design {
    block: if features.has(:block) { lender.block } else { @block },
    print: if features.has(:print) { lender.print } else { @print },
    dye: if features.has(:dye) { lender.dye } else { @dye },
    accent: if features.has(:accent) { lender.accent } else { @accent },
  }
}

pub fn Design.description(self) -> Text {
  "{@block.label} in {@dye.name} {@print.name} with {@accent.name}"
}
