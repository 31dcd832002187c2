// No scrap stays in the hall for good.
import ./scraps { Scrap }
import ./shifts { Shift }
import ./test_helpers/lines { new_line }
import ./test_helpers/samples { jamming_magnet }

// A scrap keeps its perch for life, and hardly ever shares it with another.
fn mark_of(scrap: Scrap) -> u32 { scrap.body.perch.bits() }

test "no scrap that's loose at the end of a trial is still there five minutes later" {
  set_time_limit(480s)
  shift = each(Shift.tins, :open_day, :rush_hour)
  var line =
    new_line(shift, shift.job().solution + (if shift == :tins { [jamming_magnet] } else { [] }))
  line.run_for(60.0)
  marks = Set.of(line.stock.scraps.map(mark_of))
  line.run_for(300.0)
  expect line.stock.scraps.count(scrap => marks.has(mark_of(scrap))) == 0
}
