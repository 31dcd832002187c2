test contamination {
  Mix {}, :paper                                   => 0
  Mix { paper: 970, steel: 20, glass: 10 }, :paper => 30
  Mix { paper: 970, steel: 20, glass: 10 }, :steel => 980
  Mix { glass: 2, plastic: 1 }, :glass             => 333
  Mix { aluminum: 40 }, :plastic                   => 1000
}

test "a bale that's exactly at the limit is refused, and one gram purer is accepted" {
  expect not is_acceptable(Mix { steel: 95_000, paper: 5000 }, :steel)
  expect is_acceptable(Mix { steel: 95_001, paper: 5000 }, :steel)
}

test "nothing at all, or a pure bale of the wrong material, is refused" {
  expect not is_acceptable(Mix {}, :glass)
  expect not is_acceptable(Mix { paper: 1000 }, :glass)
}

expect heaviest_foreign(Mix {}, :paper) is none
expect heaviest_foreign(Mix { paper: 9 }, :paper) is none
expect heaviest_foreign(Mix { glass: 3999, steel: 1 }, :glass) == :steel
expect heaviest_foreign(Mix { paper: 4, steel: 9, aluminum: 5 }, :steel) == :aluminum
expect heaviest_foreign(Mix { paper: 5, plastic: 5, aluminum: 5 }, :paper) == :plastic
