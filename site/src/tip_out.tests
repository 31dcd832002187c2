// What Tip out does to a line. Its button and its notice are in page_tests/tip_out.tests.
import ./materials { Material, Mix }
import ./plant { Plant }
import ./report { Report }
import ./scraps { Piece, Scrap }
import ./stock { Stock, with_labeled_tin }
import ./test_helpers/lines { line_after }
import ./test_helpers/samples { steel_curl }
import ./timing

fn in_scales_order(mix: Mix) -> List<Int> { Material.all.map(material => Int(mix.grams(material))) }

// When the plastic bin next presses a bale.
fn next_plastic_press(take line: Plant) -> Text {
  var later = line
  loop {
    later.step()
    if later.stock.bales.any(
      bale => bale.wanted == :plastic and bale.trip.pressed_at == later.time
    ) {
      return later.time.to_fixed(1)
    }
  }
}

test "the open day's plastic bin, tipped at 30 s, presses later, and every gram is still there" {
  set_time_limit(120s)
  var line = line_after(:open_day, 30.0)
  expect next_plastic_press(line) == "37.5"
  expect line.tip_out() == 808
  expect line.tip_out() == 0
  expect next_plastic_press(line) == "41.2"

  line.run_for(30.0)
  ledger = Report.of(line).ledger
  expect ledger.map(row => row.delivered) == [5600, 5600, 15_960, 10_640, 4790]
  for row in ledger {
    expect row.delivered == row.in_shredder + row.loose + row.in_bins + row.in_bales + row.shipped
  }
}

test "a bare Letters has no dirty bin at 6 s, and has one at 7 s" {
  var line = line_after(:letters, 6.0)
  expect line.tip_out() == 0
  expect line.stock.bin(:glass) == Mix { glass: 861, paper: 19 }
    and line.stock.bin(:paper) == Mix {}

  line.run_for(1.0)
  expect line.stock.bin(:glass) == Mix { glass: 1536, paper: 91 }
  expect line.tip_out() == 1627
}

test "a refused bale keeps its verdict when its bin is tipped, and rides back whole" {
  var line = line_after(:tins, 10.0)
  expect line.tip_out() == 3402
  expect line.stock.hopper == Mix { glass: 2226, steel: 1521 }
  expect Report.of(line).gauges.filter_map(gauge => gauge.verdict).map(verdict => verdict.wording())
    == ["Refused at 38.4%, mainly steel"]

  [bale] = copy line.stock.bales else panic("one bale has been pressed")
  expect bale.wanted == :glass and bale.mix.total() == 4004
  while line.time + timing.step_seconds < bale.trip.ends_at() { line.step() }
  expect line.stock.bales.has(bale)

  // The bale is unloaded after the shredder has had its turn.
  var (cutter, without_bale) = (copy line.shredder, copy line.stock)
  cutter.step(edit without_bale, F32(timing.step_seconds))
  line.step()
  expect not line.stock.bales.has(bale)
  expect line.stock.hopper.total() == without_bale.hopper.total() + 4004
}

test "one tipping empties two of Rush hour's bins, though one was waiting for the press" {
  var line = line_after(:rush_hour, 10.0)
  bales = copy line.stock.bales
  expect line.stock.bin(:plastic).total() == 1763 and line.fullness(:plastic) > 1
  expect line.stock.bin(:glass).total() == 170
  expect line.tip_out() == 1933
  expect line.stock.bin(:plastic) == Mix {} and line.stock.bin(:glass) == Mix {}
  expect in_scales_order(line.stock.hopper) == [293, 387, 560, 583, 201]
  expect line.stock.bales == bales and bales.map(bale => bale.mix.total()) == [1707]
}

test "deliveries wait until the shredder has worked through a tipped pile" {
  var line = line_after(:tins, 10.0)
  _ = line.tip_out()

  // What was already falling lands within a second.
  line.run_for(1.0)
  expect line.stock.hopper.total() > 2000
  while line.stock.hopper.total() >= 2000 {
    expect line.shredder.arrivals.is_empty()
    line.step()
  }

  line.step()
  expect line.shredder.arrivals.size == 1
}

test "a pile is tipped if 5% or more of it is other material, however small it is" {
  (paper, plastic, tipped) = each((95, 5, 100), (96, 5, 0), (0, 1, 1), (0, 0, 0))
  pile = Mix { paper, plastic }
  var stock = Stock()
  stock.deliver(pile)
  for material in Material.all {
    for _ in 0..pile.grams(material) {
      expect stock.shred(Scrap { piece: Piece { material, shape: :flake, grams: 1 } })
      stock.collect(0, :paper)
    }
  }

  expect stock.tip_out() == tipped
  expect (stock.hopper, stock.bin(:paper))
    == (if tipped > 0 { (pile, Mix {}) } else { (Mix {}, pile) })
}

test "tipping isn't counted, but the pile's scraps are when they're caught again" {
  var stock = with_labeled_tin()
  stock.collect(0, :steel)
  once = copy stock.tally
  expect stock.tip_out() == 11 and stock.shred(Scrap { piece: steel_curl })
  expect stock.tally == once
  stock.collect(0, :steel)
  expect stock.tally.bin(:steel) == Mix { steel: 18, paper: 2 }
}
