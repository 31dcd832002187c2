import ../materials { Material, Mix }
import ../trips
import ./paint

// The material whose hue this is, however it's shaded.
fn material_painted(color: shading.Rgba) -> Material? {
  Material.all.first_where(material => {
    paint = paint.color_of(material)
    (color.r / color.g).is_near(paint.r / paint.g, 0.001)
      and (color.b / color.g).is_near(paint.b / paint.g, 0.001)
  })
}

// What the shader paints in the middle of each tile, row by row.
fn tiles_painted(drawn: Mosaic) -> List<Material?> {
  List.filled_by(20 * 14, k => {
    share = vec2((F32(k % 20) + 0.5) / 20, (F32(k / 20) + 0.5) / 14)
    color = drawn.color_at(drawn.center + drawn.half * (share * 2 - 1), 0.01)
    if color.a > 0.99 { material_painted(color) } else { none }
  })
}

test "the shader paints a bale's mixture, whether it's accepted or refused" {
  (way, mix, tiles) = each(
    (
      Way.out,
      Mix { paper: 10, plastic: 20, glass: 2700, steel: 30, aluminum: 40 },
      [1, 2, 270, 3, 4],
    ),
    (Way.back, Mix { paper: 1000, glass: 1300, aluminum: 500 }, [100, 0, 130, 0, 50]),
  )

  bale = Bale { wanted: :glass, mix, trip: trips.plan(each(0, 3), way, 0.0, []) }
  finished = mosaic(bale, vec2(60, 70), 3.0)

  // Two straps cross the middles of two columns, so the tiles are counted without them.
  bare = tiles_painted(Mosaic { ..finished, pressed: 0.9, level: 2 })
  expect Material.all.map(material => bare.count(tile => tile == material)) == tiles
  for k, tile in tiles_painted(finished) { expect tile == bare[k] or k % 20 is 5 | 14 }
}
