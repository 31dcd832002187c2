// Which results are kept, and which of them is a shift's best.
import json { Json }
import ./machines { Machine }
import ./plans { Placement, layout_of, placements_of }
import ./shifts { Shift }
import ./trials { Findings, Score, Stars }

// A result with its machines, in the form that the browser keeps it.
pub data Record { shift: Shift, stars: Stars, score: Score, placements: List<Placement> }
pub Record is Json { is_saved = true }

// What becomes of a result.
pub type Fate = kept | no_stars_here | shown_way | no_star | no_better

pub fn Record.of(shift: Shift, machines: [Machine], found: Findings) -> Record {
  Record { shift, stars: found.stars, score: found.score, placements: placements_of(machines) }
}

pub fn Record.machines(self) -> List<Machine> { layout_of(@placements, @shift.job().kit).machines }

pub fn Record.beats(self, other: Record) -> Bool {
  claim result == (@stars > other.stars or (@stars == other.stars and @score > other.score))

  (@stars, @score) > (other.stars, other.score)
}

// Of two that tie, it's the first.
pub fn best_of(records: [Record], shift: Shift) -> Record? {
  claim (result is none) == every record in records { record.shift != shift }
  claim if result is some(best) {
    best.shift == shift
      and (any record in records { identical(record, best) })
      and every record in records { record.shift != shift or not record.beats(best) }
  }

  var best: Record? = none
  for record in records {
    if record.shift == shift and (best.map(held => record.beats(held)) else true) { best = record }
  }

  best
}

// So long as no record is lost, a best can't fall, whichever tabs add whatever in whatever order.
pub proof fn a_best_never_falls(earlier: [Record], later: [Record], shift: Shift) {
  require every record in earlier {
    any other in later { identical(other, record) }
  }

  claim if best_of(earlier, shift) is some(was) {
    best_of(later, shift) is some(now) and not was.beats(now)
  }
}

pub fn fate_of(record: Record, machines: [Machine], best: Record?) -> Fate {
  claim (result == :kept)
    == (record.shift != :open_day
      and record.stars >= 1
      and not is_shown_way(record.shift, machines)
      and if best is some(held) { record.beats(held) })

  // Nobody gets a best just by asking to be shown.
  claim if machines == record.shift.job().solution { result != :kept }

  if not record.shift.gives_stars() { return :no_stars_here }
  if is_shown_way(record.shift, machines) { return :shown_way }
  if record.stars == 0 { return :no_star }
  if best is some(held) and not record.beats(held) { :no_better } else { :kept }
}

// It's the same arrangement in whatever order its machines were put up.
fn is_shown_way(shift: Shift, machines: [Machine]) -> Bool {
  solution = shift.job().solution
  machines.size == solution.size and solution.all(machine => machines.has(machine))
}
