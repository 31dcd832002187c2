// Following a scrap through a line. Its ring and its card are in page_tests/following.tests.
import shading { vec2 }
import ./body { Body }
import ./hall
import ./machines { Machine }
import ./plant { set_loose }
import ./scraps { Piece }
import ./test_helpers/lines { on_the_rim, plain_line, steel_bin_only }
import ./test_helpers/samples { labeled_curl, steel_curl }

test "a followed scrap stays the same one while others leave, until it lands" {
  var plant = plain_line([:tin, :glass_bottle], steel_bin_only, seconds: 6.0)
  plant.follow(:nearest(vec2(150, 20)))
  expect plant.followed_scrap() is none

  plant.follow(:nearest(hall.shredder))
  picked = plant.followed_scrap() else panic("there are scraps under the shredder")
  var last = picked
  while plant.followed_scrap() is some(scrap) {
    expect scrap.piece == picked.piece and scrap.body.perch == picked.body.perch
    last = scrap
    plant.step()
  }

  expect hall.bay_at(last.body.at) == 2
}

test "following the next scrap comes to each loose one, and round again" {
  var plant = plain_line([:tin], [none; 5])
  plant.follow(:next)
  expect plant.followed_scrap() is none

  plant.run_for(2.0)
  newest_first = plant.stock.scraps.reversed()
  for scrap in newest_first + newest_first {
    plant.follow(:next)
    expect plant.followed_scrap() == Scrap { ..scrap, is_followed: true }
  }
}

test "a followed scrap stays the same one while others are freed, until it's freed itself" {
  var plant = plain_line([], steel_bin_only)
  for grams in [21, 22, 23] {
    set_loose(edit plant, Scrap { piece: Piece { ..steel_curl, grams }, body: on_the_rim })
    plant.run_for(1.0)
  }

  for _ in 0..2 { plant.follow(:next) }
  plant.run_for(297.5)
  expect plant.stock.scraps.all(scrap => scrap.piece.grams != 21)
  expect plant.followed_scrap()?.piece.grams == 22
  plant.run_for(1.0)
  expect plant.followed_scrap() is none
}

test "when a followed clump breaks, its first piece is followed, and the other isn't" {
  var plant = plain_line([], [none; 5])
  plant.install([Machine { kind: :divider, at: vec2(120, 40), degrees: 90 }])
  body = Body { at: vec2(118, 38), velocity: vec2(60, 0) }
  set_loose(edit plant, Scrap { ..labeled_curl, body })
  plant.follow(:next)
  plant.run_for(0.2)
  expect plant.stock.scraps.map(scrap => (scrap.piece.material, scrap.is_followed))
    == [(:steel, true), (:paper, false)]
}
