// The five materials, and mixtures of them. Weights are whole grams, so they add up exactly.

// `density` is relative to water's. `magnetism` is relative to steel's, and `conductivity`, which
// is for each gram, to aluminum's.
pub table Material | label: Str | density: F32 | magnetism: F32 | conductivity: F32 {
  paper            | "Paper"    | 0.8          | 0              | 0
  plastic          | "Plastic"  | 1.2          | 0              | 0
  glass            | "Glass"    | 2.5          | 0              | 0
  steel            | "Steel"    | 7.8          | 1              | 0.05
  aluminum         | "Aluminum" | 2.7          | 0              | 1
}

pub type Grams = Size

// How much of each material there is in one place.
pub data Mix {
  paper: Grams = 0,
  plastic: Grams = 0,
  glass: Grams = 0,
  steel: Grams = 0,
  aluminum: Grams = 0,
}

pub fn Mix.only(material: Material, grams: Grams) -> Mix {
  claim every other: Material {
    result.grams(other) == (if other == material { grams } else { 0 })
  }

  match material {
    :paper => Mix { paper: grams }
    :plastic => Mix { plastic: grams }
    :glass => Mix { glass: grams }
    :steel => Mix { steel: grams }
    :aluminum => Mix { aluminum: grams }
  }
}

pub fn Mix.grams(self, material: Material) -> Grams {
  match material {
    :paper => @paper
    :plastic => @plastic
    :glass => @glass
    :steel => @steel
    :aluminum => @aluminum
  }
}

pub fn Mix.total(self) -> Int {
  claim result == Material.all.sum(material => @grams(material))

  Int(@paper) + @plastic + @glass + @steel + @aluminum
}

pub fn Mix.add(edit self, other: Mix) {
  claim every material: Material {
    @grams(material) == old @grams(material) + other.grams(material)
  }

  @paper += other.paper
  @plastic += other.plastic
  @glass += other.glass
  @steel += other.steel
  @aluminum += other.aluminum
}

pub fn Mix.holds(self, part: Mix) -> Bool {
  claim result == every material: Material { part.grams(material) <= @grams(material) }

  part.paper <= @paper
    and part.plastic <= @plastic
    and part.glass <= @glass
    and part.steel <= @steel
    and part.aluminum <= @aluminum
}

pub fn Mix.remove(edit self, part: Mix) {
  proved require @holds(part)
  claim every material: Material {
    @grams(material) == old @grams(material) - part.grams(material)
  }

  @paper -= part.paper
  @plastic -= part.plastic
  @glass -= part.glass
  @steel -= part.steel
  @aluminum -= part.aluminum
}
