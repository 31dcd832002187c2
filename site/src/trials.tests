import shading { vec2 }
import ./body { Body }
import ./machines { Machine }
import ./report { Report }
import ./scraps { Scrap }
import ./shifts { Shift }
import ./test_helpers/lines { new_line }
import ./test_helpers/samples { jamming_magnet, labeled_curl, letters_jet }

// Runs a trial, and calls `between_steps` all through it.
fn watched_trial(shift: Shift, machines: [Machine], between_steps: fn(edit Plant)) -> Findings {
  var line = new_line(shift, machines)
  loop {
    line.step()
    if findings(line) is some(found) { return found }
    between_steps(edit line)
  }
}

fn trial(shift: Shift, machines: [Machine]) -> Findings {
  watched_trial(shift, machines, (edit _) => {})
}

test "the open day scores its recovery of glass, and has a bale refused for the glass in it" {
  set_time_limit(120s)
  var refusals = Set<Text>()
  found = watched_trial(:open_day, Shift.open_day.job().solution, (edit line) => {
    for gauge in Report.of(line).gauges {
      if gauge.verdict is some(verdict) and not verdict.is_accepted {
        refusals.add("{gauge.wanted.label}: {verdict.wording()}")
      }
    }
  })

  expect (found.score, found.bales_shipped, found.bales_refused) == (965, 10, 1)
  expect found.streams[2] == Stream {
    material: :glass,
    to_bins: [11, 253, 14_237, 108, 0],
    round_again: 129,
    held_up: 10,
  }

  expect refusals.size == 1 and refusals.has("Plastic: Refused at 10.3%, mainly glass")
}

test "a bare Tins scores nothing, and gets no star" {
  set_time_limit(120s)
  found = trial(:tins, [])
  expect (found.score, found.stars, found.bales_refused) == (0, 0, 15)
  expect found.streams.map(row => row.to_bin(:glass)) == [46_402, 31_844]
}

test "a dirty bale that's pressed in the last half second of a bare Letters counts as refused" {
  set_time_limit(120s)
  var last_pressed_at = 0.0
  found = watched_trial(:letters, [], (edit line) => {
    for bale in line.stock.bales { last_pressed_at = max(last_pressed_at, bale.trip.pressed_at) }
  })

  expect (found.stars, found.bales_shipped, found.bales_refused) == (0, 1, 12)
  expect last_pressed_at.to_fixed(1) == "59.5"
  expect found.streams[0]
    == Stream { material: :paper, to_bins: [0, 0, 4265, 0, 0], round_again: 19_026, held_up: 3 }
}

test "on Letters, a stronger jet earns more stars" {
  set_time_limit(120s)
  (power, stars, score) =
    each((59, 1, 573), (62, 2, 616), (65, 2, 914), (77, 3, 1000), (80, 3, 1000), (83, 3, 1000))
  found = trial(:letters, letters_jet(power))
  expect found.stars == stars and found.score == score

  paper = found.streams[0]
  if power == 59 {
    expect (found.bales_shipped, found.bales_refused) == (11, 3)
    expect (paper.to_bin(:paper), paper.to_bin(:glass), paper.round_again) == (8673, 1834, 4603)
  }

  if power == 65 {
    expect (paper.to_bin(:paper), paper.round_again) == (12_500, 1164)
  }
}

test "a Tins line that jams is marked down for the waste that never lands" {
  set_time_limit(120s)
  found = trial(:tins, Shift.tins.job().solution + [jamming_magnet])
  expect found.streams.map(row => row.to_bin(row.material)) == [4758, 3262]
  expect found.streams.map(row => row.held_up) == [15_335, 10_379]
  expect found.streams.all(row => row.total() == row.to_bin(row.material) + row.held_up)
  expect found.streams.filter_map(row => row.recovery()) == [236, 239]
  expect (found.stars, found.score, found.bales_shipped, found.bales_refused) == (2, 236, 2, 0)
}

test "paper that a jet holds up counts against Letters, though the line never fills" {
  set_time_limit(120s)
  jet = Machine { kind: :jet, at: vec2(45, 49), degrees: -84, power: 82 }
  found = watched_trial(:letters, Shift.letters.job().solution + [jet], (edit line) => {
    expect line.shredder_waited_at is none
  })

  expect (found.stars, found.score, found.bales_shipped) == (2, 825, 13)
  expect (found.streams[0].to_bin(:paper), found.streams[0].held_up) == (9576, 2028)
  expect found.streams[1].recovery() == 1000
}

test "a little aluminum that a rotor holds up costs Foil its third star" {
  set_time_limit(120s)
  rotor = Machine { kind: :rotor, at: vec2(91, 25), degrees: 30, power: 93 }
  found = trial(:foil, Shift.foil.job().solution + [rotor])
  expect (found.stars, found.score) == (2, 987)
  expect (found.streams[2].to_bin(:aluminum), found.streams[2].held_up) == (6850, 89)
}

test "Show me a way's lines hold up little or nothing, and keep their stars" {
  set_time_limit(120s)
  (shift, held, score, shipped, refused) = each(
    (Shift.open_day, Mix { glass: 10, aluminum: 1 }, 965, 10, 1),
    (Shift.letters, Mix {}, 1000, 15, 0),
    (Shift.tins, Mix {}, 1000, 17, 0),
    (Shift.foil, Mix {}, 1000, 12, 0),
    (Shift.clumps, Mix {}, 995, 16, 0),
    (Shift.rush_hour, Mix { paper: 19 }, 992, 12, 0),
  )

  found = trial(shift, each(shift.job().solution, shift.job().solution.reversed()))
  expect found.streams.all(row => row.held_up == held.grams(row.material))
  expect (found.score, found.bales_shipped, found.bales_refused) == (score, shipped, refused)
  expect found.stars == 3 or not shift.gives_stars()
}

test "a clump is held up from 20 s on, piece by piece, whether or not it has broken meanwhile" {
  var stock = Stock()
  stock.deliver(Mix { steel: 9, paper: 2 })
  expect stock.shred(Scrap { ..labeled_curl, body: Body { at: vec2(30, 90) } })

  for _ in 0..20 * 60 - 1 { stock.age_scraps() }
  expect held_up(stock) == Mix {}
  if each(true, false) { expect stock.break_up(0, Body { at: vec2(30, 90) }) }
  stock.age_scraps()
  expect held_up(stock) == Mix { steel: 9, paper: 2 }

  // Entering the lift starts the time again.
  for index in 0..stock.scraps.size { stock.move(index, Body { at: vec2(17, 90) }) }
  expect held_up(stock) == Mix {}
}

test "a magnet and a divider that are added to Clumps give one result in either order" {
  set_time_limit(120s)
  shown = Shift.clumps.job().solution
  magnet = Machine { kind: :magnet, at: vec2(98, 48), degrees: 72, power: 50 }
  divider = Machine { kind: :divider, at: vec2(103, 42), degrees: -37, power: 50 }
  expect trial(:clumps, shown + [magnet, divider]) == trial(:clumps, shown + [divider, magnet])
}

test "three machines on Clumps give one result in all six orders" {
  set_time_limit(240s)
  machines = [
    Machine { kind: :divider, at: vec2(76, 26), degrees: 108, power: 36 },
    Machine { kind: :magnet, at: vec2(71, 37), degrees: -52, power: 45 },
    Machine { kind: :jet, at: vec2(59, 51), degrees: -26, power: 100 },
  ]

  first = trial(:clumps, machines)
  for order in [[0, 2, 1], [1, 0, 2], [1, 2, 0], [2, 0, 1], [2, 1, 0]] {
    expect trial(:clumps, order.map(index => machines[index])) == first
  }
}

test "following scraps, and putting up the same machines again, make no difference to a trial" {
  set_time_limit(240s)
  shift = each(Shift.all)
  machines = shift.job().solution
  meddled_with = watched_trial(shift, machines, (edit line) => {
    line.install(machines)
    match line.steps % 400 {
      0 | 1 => line.follow(:next)
      290 | 380 => line.follow(:nearest(vec2(75, 26)))
      390 => line.follow(:nothing)
      else => {}
    }
  })

  expect meddled_with == trial(shift, machines)
}
