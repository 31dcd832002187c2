import ../body { Body }
import ../test_helpers/samples { steel_curl }

test "both pieces of a clump are drawn, touching, where it was a moment ago" {
  clump = Scrap {
    piece: steel_curl,
    stuck: Piece { material: :paper, shape: :strip, grams: 3 },
    body: Body { at: vec2(50, 40), velocity: vec2(8, 0) },
  }

  [curl, strip] = all_of([clump], 0.25) else panic("a clump is two pieces")
  expect curl.at == vec2(48, 40) and 0 < (strip.at - curl.at).length() < curl.radius
  expect (curl.shape, curl.color) == (:curl, paint.color_of(:steel))
  expect (strip.shape, strip.color) == (:strip, paint.color_of(:paper))
}
