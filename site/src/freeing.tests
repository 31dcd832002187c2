// No scrap stays in the hall for good.
import shading { vec2 }
import ./body { Body }
import ./materials { Material, Mix }
import ./plant { begin_step, set_loose }
import ./report { Report }
import ./scraps { Piece, Scrap }
import ./shifts { Shift }
import ./tally { Tally }
import ./test_helpers/lines { new_line, on_the_rim, plain_line, steel_bin_only }
import ./test_helpers/samples { Placings, jamming_magnet, machines_of, paper_label }

// A scrap keeps its perch for life, and hardly ever shares it with another.
fn mark_of(scrap: Scrap) -> u32 { scrap.body.perch.bits() }

test "no scrap that's loose at the end of a trial is still there five minutes later" {
  set_time_limit(480s)
  shift = each(Shift.tins, :open_day, :rush_hour)
  var line =
    new_line(shift, shift.job().solution + (if shift == :tins { [jamming_magnet] } else { [] }))
  line.run_for(60.0)
  marks = Set.of(line.stock.scraps.map(mark_of))
  line.run_for(300.0)
  expect line.stock.scraps.count(scrap => marks.has(mark_of(scrap))) == 0
}

test "whatever the machines and the bins, no scrap stays loose for five minutes" (
  placings: Placings,
  bays: [Material?; 5],
  pieces: [Piece; 6],
) {
  set_time_limit(480s)
  var plant = plain_line([], bays)
  plant.install(machines_of(placings))

  // The shredder never cuts a scrap with so low a perch.
  for index, piece in pieces {
    body = Body { at: vec2(30 + 20 * F32(index), 15), perch: 0.39 }
    set_loose(edit plant, Scrap { piece, body })
  }

  plant.run_for(300.0)
  expect plant.stock.scraps.count(scrap => scrap.body.perch == 0.39) == 0
}

test "a scrap goes back to the shredder at five minutes exactly, and Streams says Round again" {
  var plant = plain_line([], steel_bin_only)
  material = each(Material.all)
  piece = Piece { material, shape: :cap, grams: 7 }
  set_loose(edit plant, Scrap { piece, stuck: paper_label, body: on_the_rim })
  clump = plant.stock.scraps[0].mix()
  for _ in 0..5 * 60 * 60 - 1 { plant.step() }
  expect plant.stock.scraps.map(scrap => scrap.mix()) == [clump] and plant.stock.tally == Tally {}

  begin_step(edit plant)
  expect plant.stock.scraps.is_empty() and plant.stock.hopper == clump
  expect plant.recent_tally() == Tally { round_again: clump }
}

test "freeing takes all that a jam has trapped, and the same machines then jam again" {
  set_time_limit(480s)
  var line = new_line(:tins, Shift.tins.job().solution + [jamming_magnet])
  line.run_for(300.0)
  jammed = Report.of(line)
  expect jammed.is_full and line.bales_shipped.sum() == 2
  expect line.stock.tally.round_again == Mix {}
  expect jammed.ledger.map(entry => entry.loose) == [0, 0, 15_352, 10_379, 0]

  line.run_for(60.0)
  expect line.stock.tally.round_again == Mix { glass: 15_352, steel: 10_379 }
  expect Report.of(line).is_full and line.bales_shipped.sum() == 4
}
