// Helpers for tests that run a line without the page.
import shading { vec2 }
import ../body { Body }
import ../hall
import ../machines { Machine }
import ../materials { Material }
import ../orders { Order }
import ../plant { Plant }
import ../shifts { Shift }
import ../shredder { Goods }

// An empty line at 0 s, which gets the same deliveries as the page's.
pub fn new_line(shift: Shift, machines: [Machine]) -> Plant {
  var line = Plant(shift.job().order, shifts.page_seed)
  line.install(machines)
  line
}

// The line as the page should have it, with the machines that a first visit finds. A visit opens at
// 30 seconds, and any later shift at 4.
pub fn line_after(shift: Shift, seconds: F64) -> Plant {
  var line = new_line(shift, shift.first_layout().machines)
  line.run_for(seconds)
  line
}

// A line that belongs to no shift, and has no machines and no clumps. Its heavy scraps fall into
// the middle bay.
pub fn plain_line(goods: List<Goods>, bays: [Material?; 5], seconds: F64 = 0.0) -> Plant {
  var line = Plant(Order { goods, clumping: 0.0, bays }, 1)
  line.run_for(seconds)
  line
}

pub const steel_bin_only: [Material?; 5] = [none, none, :steel, none, none]

// A scrap that starts here comes to rest on the middle bin's left side, and stays there.
pub const on_the_rim = Body { at: vec2(hall.bin_sides(2)[0].from.x, 66.2) }
