// A bale's face is a mosaic, in which each material has its true share of the tiles.
import random
import ./materials { Material, Mix }

pub const columns = 20
pub const rows = 14
pub const tile_count = columns * rows

pub type Tile = u32 where it < tile_count

// The tiles are numbered, and each material has one run of them. These say where the runs end, and
// aluminum has the rest.
pub type Face { paper: u32, plastic: u32, glass: u32, steel: u32 }
  where paper <= plastic <= glass <= steel <= tile_count

pub fn Face.new(mix: Mix) -> Face {
  require mix.total() > 0
  claim result.is_true_of(mix)

  total = mix.total()
  paper: Int = mix.paper
  plastic = paper + mix.plastic
  glass = plastic + mix.glass
  steel = glass + mix.steel
  Face {
    paper: tiles_for(paper, total),
    plastic: tiles_for(plastic, total),
    glass: tiles_for(glass, total),
    steel: tiles_for(steel, total),
  }
}

// Each material is shown to within one tile of its share of the weight. So one that's absent has
// no tiles, and one that's over the limit can't be hidden.
pub spec fn Face.is_true_of(self, mix: Mix) -> Bool {
  every material: Material {
    (@tiles_of(material) * mix.total() - tile_count * mix.grams(material)).abs() < mix.total()
  }
}

// Rounding the running totals, and not each share, leaves no tile over.
fn tiles_for(grams: Int, total: Int) -> u32 {
  proved require 0 <= grams <= total and total > 0
  claim result * total <= grams * tile_count < (result + 1) * total

  u32(grams * tile_count / total)
}

pub fn Face.material_of(self, tile: Tile) -> Material {
  claim every material: Material {
    (result == material) == (@run_of(material).0 <= tile < @run_of(material).1)
  }

  if tile < @paper { return :paper }
  if tile < @plastic { return :plastic }
  if tile < @glass { return :glass }
  if tile < @steel { :steel } else { :aluminum }
}

spec fn Face.run_of(self, material: Material) -> (Int, Int) {
  match material {
    :paper => (0, @paper)
    :plastic => (@paper, @plastic)
    :glass => (@plastic, @glass)
    :steel => (@glass, @steel)
    :aluminum => (@steel, tile_count)
  }
}

pub spec fn Face.tiles_of(self, material: Material) -> Int {
  @run_of(material).1 - @run_of(material).0
}

const shuffled = shuffled_tiles()

fn shuffled_tiles() -> [Tile; tile_count] {
  var tiles: [Tile; tile_count] = [0; tile_count], rng = random.new(5)
  for k in 0..tile_count { tiles[k] = Tile(k) }
  rng.shuffle(edit tiles)
  tiles
}

// The tile that's laid in a column and a row. Each `seed` scatters them differently.
pub fn tile_at(column: u32, row: u32, seed: u32) -> Tile { shuffled[turn_of(column, row, seed)] }

fn turn_of(column: u32, row: u32, seed: u32) -> Tile {
  claim if column < columns and row < rows {
    result == (row * columns + column + seed % tile_count) % tile_count
  }

  (row *% columns +% column +% seed % tile_count) % tile_count
}

// No tile is laid twice. A face has as many places as tiles, so none is left out either.
pub proof fn tiles_are_laid_once(seed: u32, one: (u32, u32), other: (u32, u32)) {
  require one.0 < columns and one.1 < rows and other.0 < columns and other.1 < rows

  claim (tile_at(one.0, one.1, seed) == tile_at(other.0, other.1, seed)) == (one == other)

  (first, second) = (turn_of(one.0, one.1, seed), turn_of(other.0, other.1, seed))
  prove turns[shuffled[first]] == first
  prove turns[shuffled[second]] == second
}

// Where each tile is in `shuffled`.
const turns = turns_of(shuffled)

fn turns_of(tiles: [Tile; tile_count]) -> [Int; tile_count] {
  var found: [Int; tile_count] = [0; tile_count]
  for turn, tile in tiles { found[tile] = turn }
  found
}
