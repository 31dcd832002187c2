import shading { vec2 }
import ./machines { Machine }
import ./placings { jamming_magnet, letters_jet }
import ./report { Report }
import ./shifts { Shift }

// Runs a trial, and calls `between_steps` all through it.
fn watched_trial(shift: Shift, machines: [Machine], between_steps: fn(edit Plant)) -> Findings {
  var line = Plant(shift.job().order, 5)
  line.install(machines)
  loop {
    line.step()
    if findings(line) is some(found) { return found }
    between_steps(edit line)
  }
}

fn trial(shift: Shift, machines: [Machine]) -> Findings {
  watched_trial(shift, machines, (edit _) => {})
}

test "the open day scores its recovery of glass, and has a bale refused for the glass in it" {
  set_time_limit(120s)
  var refusals = Set<Text>()
  found = watched_trial(:open_day, Shift.open_day.job().solution, (edit line) => {
    for gauge in Report.of(line).gauges {
      if gauge.verdict is some(verdict) and not verdict.is_accepted {
        refusals.add("{gauge.wanted.label}: {verdict.wording()}")
      }
    }
  })

  expect (found.score, found.bales_shipped, found.bales_refused) == (966, 10, 1)
  expect found.streams[2]
    == Stream { material: :glass, to_bins: [11, 253, 14_237, 108, 0], round_again: 129 }
  expect refusals.size == 1 and refusals.has("Plastic: Refused at 10.3%, mainly glass")
}

test "a bare Tins scores nothing, and gets no star" {
  set_time_limit(120s)
  found = trial(:tins, [])
  expect (found.score, found.stars, found.bales_refused) == (0, 0, 15)
  expect found.streams.map(row => row.to_bin(:glass)) == [46_402, 31_844]
}

test "a dirty bale that's pressed in the last half second of a bare Letters counts as refused" {
  set_time_limit(120s)
  var last_pressed_at = 0.0
  found = watched_trial(:letters, [], (edit line) => {
    for bale in line.stock.bales { last_pressed_at = max(last_pressed_at, bale.trip.pressed_at) }
  })

  expect (found.stars, found.bales_shipped, found.bales_refused) == (0, 1, 12)
  expect last_pressed_at.to_fixed(1) == "59.5"
  expect found.streams[0]
    == Stream { material: :paper, to_bins: [0, 0, 4265, 0, 0], round_again: 19_026 }
}

test "on Letters, a stronger jet earns more stars" {
  set_time_limit(120s)
  (power, stars, score) =
    each((59, 1, 573), (62, 2, 618), (65, 2, 914), (77, 3, 1000), (80, 3, 1000), (83, 3, 1000))
  found = trial(:letters, letters_jet(power))
  expect found.stars == stars and found.score == score

  paper = found.streams[0]
  if power == 59 {
    expect (found.bales_shipped, found.bales_refused) == (11, 3)
    expect (paper.to_bin(:paper), paper.to_bin(:glass), paper.round_again) == (8673, 1834, 4603)
  }

  if power == 65 {
    expect (paper.to_bin(:paper), paper.round_again) == (12_500, 1164)
  }
}

test "a Tins line that jams is marked down for the waste that never lands" {
  set_time_limit(120s)
  found = trial(:tins, Shift.tins.job().solution + [jamming_magnet])
  expect found.streams.map(row => row.to_bin(row.material)) == [4758, 3262]
  expect found.streams.filter_map(row => row.recovery()) == [236, 239]
  expect (found.stars, found.score, found.bales_shipped, found.bales_refused) == (2, 236, 2, 0)
}

test "following scraps, and putting up the same machines again, make no difference to a trial" {
  set_time_limit(240s)
  shift = each(Shift.all)
  machines = shift.job().solution
  meddled_with = watched_trial(shift, machines, (edit line) => {
    line.install(machines)
    match line.steps % 400 {
      0 | 1 => line.follow_next()
      290 | 380 => line.follow(vec2(75, 26))
      390 => line.stop_following()
      else => {}
    }
  })

  expect meddled_with == trial(shift, machines)
}
