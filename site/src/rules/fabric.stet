import json { Json }

// What a part of the bear can be covered with.
// - grip is the coefficient of friction, so 1.0 just holds on a slope of 45 degrees.
// - bounce is the share of his speed that he keeps after a landing.
// - wear_percent is the share of a hard landing that goes into wearing the fabric out.
pub table Fabric | label: Str | knack: Str     | grip: F64 | bounce: F64 | wear_percent: Int {
  plush          | "Plush"    | "wears thin"   | 0.5       | 0.2         | 100
  satin          | "Satin"    | "slides"       | 0.02      | 0.05        | 70
  corduroy       | "Corduroy" | "grips"        | 1.7       | 0.1         | 50
  rubber         | "Rubber"   | "bounces"      | 0.5       | 0.85        | 8
  felt           | "Felt"     | "lands softly" | 0.45      | 0.0         | 5
}

pub Fabric is Json

// The fabrics that lie about the house as scraps. There's no more plush to be had.
pub type Patch = Fabric where it != :plush

pub const patches: List<Patch> = [:satin, :corduroy, :rubber, :felt]

// Why the way on would call for it.
pub table purpose(patch: Patch) -> Str {
  :satin    => "to slide"
  :corduroy => "to grip"
  :rubber   => "to bounce"
  :felt     => "to land quietly"
  :plush    => panic("a patch is never plush")
}

// The bag and the mending dialog show just these, so no scrap can go unseen.
claim every patch: Patch { patches.has(patch) }

// Satin slides, corduroy grips, rubber bounces and felt lands softly, each more than any other.
claim every other: Fabric { other == :satin or Fabric.satin.grip < other.grip }
claim every other: Fabric { other == :corduroy or Fabric.corduroy.grip > other.grip }
claim every other: Fabric { other == :rubber or Fabric.rubber.bounce > other.bounce }

claim every other: Fabric {
  other == :felt
    or (Fabric.felt.bounce < other.bounce and Fabric.felt.wear_percent < other.wear_percent)
}
