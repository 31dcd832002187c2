// The pieces that the shredder makes, what they weigh, and how they break.
import ./body { Body, Properties }
import ./materials { Material, Mix }

// `thickness` is in millimeters, and counts the layers of a shape that's folded over itself.
pub table Shape | thickness: F32 {
  foil          | 0.2
  strip         | 0.3
  wad           | 0.45
  curl          | 0.6
  flake         | 0.8
  cap           | 1.05
  shard         | 3.0
}

// Brittle pieces that are lighter than this survive a blow.
const lightest_to_shatter = 12

pub type PieceGrams = Int where 1 <= it <= 100

pub data Piece { material: Material, shape: Shape, grams: PieceGrams }

// A scrap is one piece, or two that are still stuck together. `loose_steps` counts the line's
// steps since it left the shredder, and `lap_steps` those since then or since it last entered the
// lift. `is_followed` marks the one that the visitor has picked.
pub data Scrap {
  piece: Piece,
  stuck: Piece? = none,
  body: Body = Body {},
  loose_steps: Size = 0,
  lap_steps: Size = 0,
  is_followed: Bool = false,
}

pub fn Piece.mix(self) -> Mix { Mix.only(@material, @grams) }

pub fn Scrap.mix(self) -> Mix {
  claim every material: Material { result.grams(material) == @grams(material) }

  var mix = @piece.mix()
  if @stuck is some(other) { mix.add(other.mix()) }
  mix
}

pub spec fn Piece.grams_of(self, material: Material) -> Int {
  if @material == material { @grams } else { 0 }
}

pub spec fn Scrap.grams(self, material: Material) -> Int {
  @piece.grams_of(material) + (if @stuck is some(other) { other.grams_of(material) } else { 0 })
}

// What a hard blow leaves, or none if the scrap stays whole. Stuck pieces come apart, and a large
// shard splits in two.
pub fn Scrap.fragments(self) -> (Piece, Piece)? {
  claim if @stuck is some(other) { result == some((@piece, other)) }
  claim if @stuck is none {
    (result is none) == (@piece.shape != :shard or @piece.grams < 12)
  }

  claim if result is some((first, second)) {
    every material: Material {
      first.grams_of(material) + second.grams_of(material) == @grams(material)
    }
  }

  if @stuck is some(other) { return (@piece, other) }
  if @piece.shape != :shard or @piece.grams < lightest_to_shatter { return none }
  chip = @piece.grams * 2 / 5
  (Piece { ..@piece, grams: @piece.grams - chip }, Piece { ..@piece, grams: chip })
}

// This is the only way in which a scrap's material and shape affect its flight.
pub fn Scrap.properties(self) -> Properties {
  claim identical(
    result,
    if @stuck is some(other) {
      blend(@piece.measure(), other.measure())
    } else {
      @piece.measure().felt()
    },
  )

  own = @piece.properties()
  other = @stuck else return own
  (theirs, share) = (other.properties(), F32(other.grams) / F32(@piece.grams + other.grams))
  Properties {
    sail: own.sail + (theirs.sail - own.sail) * share,
    magnetism: own.magnetism + (theirs.magnetism - own.magnetism) * share,
    conductivity: own.conductivity + (theirs.conductivity - own.conductivity) * share,
  }
}

fn Piece.properties(self) -> Properties {
  Properties {
    sail: 1.0 / (@material.density * @shape.thickness),
    magnetism: @material.magnetism,
    conductivity: @material.conductivity,
  }
}

// All that could be measured of a piece. The formulas below get nothing else, so they can't ask
// what it's made of.
spec data Measures {
  density: F32,
  magnetism: F32,
  conductivity: F32,
  thickness: F32,
  grams: PieceGrams,
}

spec fn Piece.measure(self) -> Measures {
  Measures {
    density: @material.density,
    magnetism: @material.magnetism,
    conductivity: @material.conductivity,
    thickness: @shape.thickness,
    grams: @grams,
  }
}

spec fn Measures.felt(self) -> Properties {
  Properties {
    sail: 1.0 / (@density * @thickness),
    magnetism: @magnetism,
    conductivity: @conductivity,
  }
}

// Each of a clump's properties is its pieces' average, by weight.
spec fn blend(one: Measures, other: Measures) -> Properties {
  (from, to, share) = (one.felt(), other.felt(), F32(other.grams) / F32(one.grams + other.grams))
  Properties {
    sail: from.sail + (to.sail - from.sail) * share,
    magnetism: from.magnetism + (to.magnetism - from.magnetism) * share,
    conductivity: from.conductivity + (to.conductivity - from.conductivity) * share,
  }
}
