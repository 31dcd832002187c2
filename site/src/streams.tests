import ./materials { Mix }
import ./report { Report }
import ./shifts { Shift }
import ./test_helpers/lines { line_after }

test "at 30 s, the open day's streams are those of its last five seconds" {
  shown = Report.of(line_after(:open_day, 30.0)).streams
  expect shown == [
    Stream { material: :paper, to_bins: [444, 7, 4, 0, 0], round_again: 0 },
    Stream { material: :plastic, to_bins: [8, 504, 0, 0, 0], round_again: 5 },
    Stream { material: :glass, to_bins: [0, 35, 1453, 0, 0], round_again: 0 },
    Stream { material: :steel, to_bins: [0, 6, 8, 1002, 0], round_again: 0 },
    Stream { material: :aluminum, to_bins: [0, 0, 0, 0, 404], round_again: 0 },
  ]
  expect shown.filter_map(row => row.recovery()) == [975, 974, 976, 986, 1000]
}

test "the first scraps that are caught stay in the streams for just 300 steps" {
  var line = line_after(:tins, 0.0)
  while line.stock.tally == Tally {} { line.step() }
  first = copy line.stock.tally
  for _ in 0..300 {
    expect line.recent_tally() == line.stock.tally
    line.step()
  }

  expect line.recent_tally() == line.stock.tally.since(first)
}

test "each shift has one row for each material that has a bin" {
  order = each(Shift.all).job().order
  expect rows(Tally {}, order).map(row => row.material)
    == Material.all.filter(material => order.bays.has(material))
}

test "a row that only goes round again recovers 0, and one with no weight has no recovery" {
  shown = rows(Tally { round_again: Mix { paper: 3 } }, Shift.letters.job().order)
  expect shown.map(row => row.recovery()) == [some(0), none]
}

expect Stream { material: :glass, to_bins: [0, 0, 99_999, 0, 0], round_again: 1 }.recovery() == 999

test "a row that's only held up recovers 0, and one gram that's held up spoils a perfect row" {
  tally = Tally { bins: [Mix {}, Mix {}, Mix { glass: 99_999 }, Mix {}, Mix {}] }
  shown = rows(tally, Shift.letters.job().order, held_up: Mix { paper: 3, glass: 1 })
  expect shown.filter_map(row => row.recovery()) == [0, 999]
}
