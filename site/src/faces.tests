fn tiles_shown(mix: Mix, seed: u32) -> List<Int> {
  face = Face(mix)
  var counts = List.filled(5, 0)
  for row in 0..rows {
    for column in 0..columns {
      counts[Int(face.material_of(tile_at(u32(column), u32(row), seed)))] += 1
    }
  }

  counts
}

test "a face shows each material's share, however its tiles are scattered" (seed: u32) {
  mix = Mix { paper: 1400, plastic: 700, glass: 400, steel: 290, aluminum: 10 }
  expect tiles_shown(mix, seed) == [140, 70, 40, 29, 1]
}

test "a pure bale shows nothing else" {
  expect tiles_shown(Mix { glass: 4001 }, 0) == [0, 0, 280, 0, 0]
}
