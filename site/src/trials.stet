// How a line that's on trial is judged.
import ./grading { is_pure_enough }
import ./materials { Material, Mix }
import ./plant { Plant }
import ./stock { Stock }
import ./streams { Stream }
import ./timing { steps_per_second }

pub const trial_seconds = 60

// A loose scrap is held up once this long has passed since it left the shredder or entered the
// lift.
pub const held_up_seconds = 20

// The score for a third star.
pub const high_score = 990

pub type Stars = Int where 0 <= it <= 3

// It's in tenths of a percent.
pub type Score = Int where 0 <= it <= 1000

// `streams` are for the whole trial.
pub data Findings {
  streams: List<Stream>,
  bales_shipped: Int,
  bales_refused: Int,
  score: Score,
  stars: Stars,
}

// A trial is timed in steps, since the line's time gathers rounding errors.
pub fn seconds_left(line: Plant) -> Int { trial_seconds - line.steps / steps_per_second }

// Gives none unless the trial's time has just run out.
pub fn findings(line: Plant) -> Findings? {
  claim (result is none) == (line.steps != 60 * 60)
  claim if result is some(found) {
    found.streams == streams.rows(line.stock.tally, line.order, held_up: held_up(line.stock))
      and found.score == score_of(found.streams)
      and found.stars == stars_for(line, found.score)
      and found.bales_shipped == line.bales_shipped.sum()
      and found.bales_refused
        == line.stock.pressed.count(bale => not is_pure_enough(bale.mix, bale.wanted))
  }

  // No line is called perfect if a gram of a material has gone astray, or has hung about for 20 s.
  claim if result is some(found) and found.score == 1000 {
    every row in found.streams { is_all_sorted(line.stock, row.material) }
  }

  if line.steps != trial_seconds * steps_per_second { return none }
  rows = streams.rows(line.stock.tally, line.order, held_up: held_up(line.stock))
  score = score_of(rows)
  Findings {
    streams: rows,
    bales_shipped: line.bales_shipped.sum(),
    bales_refused: line.stock.bales_refused,
    score,
    stars: stars_for(line, score),
  }
}

spec fn is_all_sorted(stock: Stock, material: Material) -> Bool {
  stock.tally.round_again.grams(material) == 0
    and (every wanted: Material {
      wanted == material or stock.tally.bin(wanted).grams(material) == 0
    })
    and every scrap in stock.scraps { scrap.lap_steps < 20 * 60 or scrap.grams(material) == 0 }
}

fn held_up(stock: Stock) -> Mix {
  claim every material: Material {
    result.grams(material) == stock.scraps.sum(scrap => if scrap.lap_steps >= 20 * 60 {
      scrap.grams(material)
    } else {
      0
    })
  }

  // No scrap that has hung about is left out.
  claim every material: Material {
    every scrap in stock.scraps {
      scrap.lap_steps < 20 * 60 or scrap.grams(material) <= result.grams(material)
    }
  }

  var held = Mix {}
  for scrap in stock.scraps {
    if scrap.lap_steps >= held_up_seconds * steps_per_second { held.add(scrap.mix()) }
  }

  held
}

fn score_of(rows: [Stream]) -> Score {
  // It's the lowest recovery.
  claim every row in rows { result <= (row.recovery() else 0) }
  claim rows.is_empty() or any row in rows { result == (row.recovery() else 0) }

  // No line scores high if it wastes over a hundredth of any material, or sorts none of it.
  claim if result >= high_score {
    every row in rows { 100 * row.to_bin(row.material) >= 99 * row.total() > 0 }
  }

  rows.map(row => row.recovery() else 0).min() else 0
}

fn stars_for(line: Plant, score: Score) -> Stars {
  spec has_shipped = every bin in line.order.bins() { line.stock.shipped[Int(bin.1)].total() > 0 }
  spec is_clean = every bale in line.stock.pressed { is_pure_enough(bale.mix, bale.wanted) }
  claim (result >= 1) == has_shipped
  claim (result >= 2) == (has_shipped and is_clean)
  claim (result == 3) == (has_shipped and is_clean and score >= 990)

  if line.order.bins().any(((_, wanted)) => line.bales_shipped[Int(wanted)] == 0) { return 0 }
  if line.stock.bales_refused > 0 { return 1 }
  if score < high_score { 2 } else { 3 }
}
