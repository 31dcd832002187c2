import shading { vec2 }
import ./test_helpers/samples { letters_jet }

fn on_letters(power: Int, stars: Stars, score: Score) -> Record {
  Record { shift: :letters, stars, score, placements: placements_of(letters_jet(power)) }
}

test "more stars win, then the higher score, and then the earlier result" {
  records = [
    on_letters(10, 1, 1000),
    on_letters(20, 2, 618),
    Record { ..on_letters(30, 3, 1000), shift: :foil },
    on_letters(40, 2, 619),
    on_letters(50, 2, 619),
  ]
  expect best_of(records, :letters)?.machines() == letters_jet(40)
  expect best_of(records, :tins) is none
}

test "any difference from Show me a way makes an arrangement the visitor's own" {
  record = Record { shift: :foil, stars: 3, score: 1000, placements: [] }
  [rotor, jet] = Shift.foil.job().solution else panic("Foil is shown with two machines")
  expect fate_of(record, [rotor, jet], none) == :shown_way
  expect fate_of(record, [jet, rotor], none) == :shown_way
  expect fate_of(record, [rotor], none) == :kept
  expect fate_of(record, [rotor, jet, jet], none) == :kept
  for other in [
    rotor,
    Machine { ..jet, power: jet.power + 1 },
    Machine { ..jet, degrees: jet.degrees + 1 },
    Machine { ..jet, at: jet.at + vec2(0, 0.001) },
  ] {
    expect fate_of(record, [rotor, other], none) == :kept
  }
}

test "a saved record gives back the very machines that were tried" {
  machines: List<Machine> = [
    Machine { kind: :jet, at: vec2(190, 97) / 3, degrees: -180, power: 10 },
  ]
  record = Record { ..on_letters(80, 1, 0), placements: placements_of(machines) }
  expect json.decode<Record>(json.encode(record)).machines() == machines
}
