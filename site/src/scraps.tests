import ./test_helpers/samples { steel_curl }

const paper_strip = Piece { material: :paper, shape: :strip, grams: 3 }

fn sail_of(material: Material, shape: Shape) -> F32 {
  Scrap { piece: Piece { material, shape, grams: 4 } }.properties().sail
}

test "shape matters as well as material" {
  expect sail_of(:aluminum, :foil) > 2.5 * sail_of(:aluminum, :curl)
  expect sail_of(:paper, :strip) > sail_of(:paper, :wad)
  expect sail_of(:aluminum, :curl) > sail_of(:steel, :curl)
}

test "a clump's properties are its pieces', by weight" {
  clump = Scrap { piece: steel_curl, stuck: paper_strip }.properties()
  expect clump.magnetism.is_near(0.75, 0.001)
  expect clump.conductivity.is_near(0.0375, 0.001)
  expect clump.sail.is_near(0.75 / (7.8 * 0.6) + 0.25 / (0.8 * 0.3), 0.001)
}

test "a blow splits a large shard, and leaves a small one or a curl whole" {
  shard = Piece { material: :glass, shape: :shard, grams: 13 }
  expect Scrap { piece: shard }.fragments()
    == some((Piece { ..shard, grams: 8 }, Piece { ..shard, grams: 5 }))
  expect Scrap { piece: Piece { ..shard, grams: 11 } }.fragments() is none
  expect Scrap { piece: Piece { ..steel_curl, grams: 40 } }.fragments() is none
}

// The claims take the tables of materials and shapes as given.
test "only steel is magnetic, and only aluminum conducts well" {
  felt =
    Material.all.map(material => Scrap { piece: Piece { ..steel_curl, material } }.properties())
  expect felt.map(properties => properties.magnetism) == [0, 0, 0, 1, 0]
  expect felt.map(properties => properties.conductivity) == [0, 0, 0, 0.05, 1]
}
