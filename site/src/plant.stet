// The whole plant at work: shredding, flight, bins and bales.
import shading { Vec2 }
import ./flight { Course }
import ./following { Pick }
import ./grading
import ./hall { Bay }
import ./history { History }
import ./machines { Machine }
import ./materials { Material, Mix }
import ./orders { Order }
import ./outcomes { copies, copies_after, left_loose, outcome, stock_before_flight }
import ./scraps { Scrap }
import ./shredder { Shredder }
import ./stated
import ./stock { Bale, Stock }
import ./tally { Tally }
import ./timing { step_seconds, steps_per_second }
import ./trips

// A scrap that's still loose this long after it was cut goes back to the shredder.
pub const most_loose_minutes = 5
const most_loose_steps = most_loose_minutes * 60 * steps_per_second

// A blow on something hard has to be this fast to break a scrap.
const breaking_speed = 10
const stack_height = 12
pub const spark_seconds = 0.35

// A bin is pressed once it holds this much.
pub table bale_grams(wanted: Material) -> Int {
  :paper    => 1500
  :plastic  => 1700
  :glass    => 4000
  :steel    => 3000
  :aluminum => 1600
}

// The flash where a scrap broke.
pub data Spark { at: Vec2, struck_at: F64 }

// `stack` is a record of the last few bales that were shipped, newest first. `bales_shipped` counts
// them all, for each material. `shredder_waited_at` is when the shredder last had to wait
// because too many scraps were loose.
pub type Plant {
  pub readonly order: Order,
  pub readonly stock: Stock,
  pub readonly shredder: Shredder,
  pub readonly steps: Size = 0,
  pub readonly time: F64 = 0.0,
  pub readonly shredder_waited_at: F64? = none,
  pub readonly sparks: List<Spark> = [],
  pub readonly stack: List<Bale> = [],
  pub readonly bales_shipped: [Int; 5] = [0; 5],
  pub readonly course: Course,
  history: History = History(),
}
  // The stock answers for all the goods that have ever fallen in, so it can't be swapped for
  // another.
  claim every material: Material {
    @stock.delivered.grams(material) == @shredder.swallowed(material)
  }
  // No scrap stays loose for five minutes, whether it's at rest, in an eddy or riding round.
  claim every scrap in @stock.scraps { scrap.loose_steps < stated.most_loose_steps }
  // None is older than the line.
  claim every scrap in @stock.scraps { scrap.loose_steps <= @steps }
  // No bale is short of weight, and each was pressed in the bay that holds its material's bin.
  claim every bale in @stock.bales {
    bale.mix.total() >= bale_grams(bale.wanted) and @order.bays[bale.trip.bay] == bale.wanted
  }
  // Only clean bales are stacked.
  claim every bale in @stack {
    bale.is_accepted() and grading.is_pure_enough(bale.mix, bale.wanted)
  }
  // A buyer who's said to have had some bales has had their weight, and one who isn't has had
  // nothing.
  claim every wanted: Material {
    (count, sold) = (@bales_shipped[Int(wanted)], @stock.shipped[Int(wanted)].total())
    0 <= count and count * bale_grams(wanted) <= sold and (count > 0 or sold == 0)
  }

pub fn Plant.new(order: Order, seed: Int) -> Plant {
  claim result.stock.delivered == Mix {}
  claim result.steps == 0 and result.stock.tally == Tally {} and result.stock.pressed.is_empty()
  claim result.stock.tipped.is_empty()

  shredder = Shredder(order.goods, order.clumping, seed)
  Plant { order, stock: Stock(), shredder, course: Course(order.fixtures(), []) }
}

// Replaces all of the machines.
pub fn Plant.install(edit self, machines: [Machine]) {
  claim identical(self, Plant { ..old self, course: Course((old @order).fixtures(), machines) })

  @course = Course(@order.fixtures(), machines)
}

pub fn Plant.step(edit self) {
  // The plant gains the goods that reach the rollers, and otherwise holds just what it did.
  claim every material: Material {
    @stock.delivered.grams(material)
      == old @stock.delivered.grams(material) + old @shredder.landing(material, F32(step_seconds))
  }

  // Each loose scrap that isn't freed takes the step that its properties call for, and leaves only
  // inside a bin.
  spec flying = stock_before_flight(old @shredder, old @stock).scraps
  claim every probe: Scrap {
    @has_loose(copies_after(old @order, old @course, flying, probe), probe)
  }

  claim @is_set_up_as(old self) and @steps == old @steps + 1
  claim never uses Stock.collect except [Plant.collect]
  claim never uses Stock.free except [Plant.pass_time]
  claim never uses Stock.tip_out

  // No bin is left full, unless its last bale is still in the way.
  claim every bay: Bay { @is_pressed_unless_busy(bay, old @stock.bales) }

  @history.record(@stock.tally)
  @pass_time()
  @sparks.retain(spark => @time - spark.struck_at < spark_seconds)
  if @shredder.step(edit @stock, F32(step_seconds)) { @shredder_waited_at = @time }
  @move_scraps()
  @press_full_bins()
  @unload_bales()
}

pub fn Plant.run_for(edit self, seconds: F64) {
  claim @stock.delivered.holds(old @stock.delivered)

  for _ in 0..(seconds / step_seconds).round().to_int_clamped() { @step() }
}

// Tips every dirty bin out into the shredder, and returns the weight.
pub fn Plant.tip_out(edit self) -> Int {
  claim @stock.is_tipped_from(old @stock) and identical(self, Plant { ..old self, stock: @stock })
  claim result == @stock.hopper.total() - old @stock.hopper.total()
  claim if result == 0 { identical(self, old self) }

  @stock.tip_out()
}

// Where scraps have gone in the last few seconds.
pub fn Plant.recent_tally(self) -> Tally { @history.recent_part(@stock.tally) }

// How full a bin is, where 1 is a bale's worth.
pub fn Plant.fullness(self, wanted: Material) -> F32 {
  F32(@stock.bin(wanted).total()) / F32(bale_grams(wanted))
}

pub fn Plant.follow(edit self, asked: Pick) {
  // Whatever is picked, only the mark moves.
  claim @stock.is_marked_from(old @stock, asked.index_in(old @stock.scraps))
  claim identical(self, Plant { ..old self, stock: @stock })

  @stock.mark_followed(asked.index_in(@stock.scraps))
}

pub fn Plant.followed_scrap(self) -> Scrap? {
  @stock.scraps.first_where(scrap => scrap.is_followed)
}

// Moves every clock on by a step, and frees the scraps whose time is up.
fn Plant.pass_time(edit self) {
  // Nothing is freed in a line's first five minutes, so no trial is touched.
  claim if @steps < stated.most_loose_steps {
    @stock.scraps.size == old @stock.scraps.size
      and @stock.hopper == old @stock.hopper
      and @stock.tally == old @stock.tally
  }

  @steps += 1
  @time += step_seconds
  @stock.age_scraps()
  @stock.free(most_loose_steps)
}

// Going backward, a scrap that's added or moved at the end of the list isn't met twice.
fn Plant.move_scraps(edit self) {
  spec before = old @stock.scraps
  claim every probe: Scrap {
    @has_loose(copies_after(@order, @course, before, probe), probe)
  }

  claim @is_set_up_as(old self)

  for index in reverse 0..@stock.scraps.size {
    invariant @is_set_up_as(old self) and @stock.starts_with(before[..index])
    invariant every probe: Scrap {
      @has_loose(
        copies(before[..index], probe) + copies_after(@order, @course, before[index..], probe),
        probe,
      )
    }

    @move_scrap(index)
  }
}

fn Plant.move_scrap(edit self, index: Size) {
  require index < @stock.scraps.size
  spec before = old @stock.scraps
  claim @is_set_up_as(old self) and @stock.starts_with(before[..index])
  claim every probe: Scrap {
    others = copies(before, probe) - copies([before[index]], probe)
    @has_loose(others + copies(left_loose(@order, @course, before[index]), probe), probe)
  }

  from = @stock.scraps[index].body.at
  has_broken = @fly_scrap(index)

  // The fragment is caught now too, since its next step could take it through the floor.
  wanted = @bin_that_catches(from, @stock.scraps[index].body.at) else return
  if has_broken { @collect(@stock.scraps.size - 1, wanted) }
  @collect(index, wanted)
}

// Returns true if the scrap broke, which leaves its second fragment at the end of the list.
fn Plant.fly_scrap(edit self, index: Size) -> Bool {
  require index < @stock.scraps.size
  spec before = old @stock.scraps
  spec made = outcome(old @course, before[index])
  claim @is_set_up_as(old self) and result == (made.size == 2)
  claim identical(@stock.scraps, before[..index] + [made[0]] + before[index + 1..] + made[1..])

  scrap = @stock.scraps[index]
  (body, blow) = @course.flown(scrap.body, scrap.properties(), F32(step_seconds))
  @stock.move(index, body)
  has_broken = blow > breaking_speed and @stock.break_up(index, body.flung())
  if has_broken { @sparks.push(Spark { at: body.at, struck_at: @time }) }
  has_broken
}

// The step's only way to put a scrap in a bin, so that the rule below covers every one.
fn Plant.collect(edit self, index: Size, wanted: Material) {
  require index < @stock.scraps.size

  // A scrap only ever goes into the bin that it's in.
  proved require @order.bin_at(@stock.scraps[index].body.at) == wanted
  spec before = old @stock.scraps
  claim @is_set_up_as(old self) and @stock.starts_with(before[..index])
  claim every probe: Scrap {
    copies(@stock.scraps, probe) == copies(before, probe) - copies([before[index]], probe)
  }

  @stock.collect(index, wanted)
}

// A scrap is caught when it reaches the top of a bin's pile, but not as it passes underneath.
fn Plant.bin_that_catches(self, from: Vec2, at: Vec2) -> Material? {
  claim result is none or result == @order.bin_at(at)

  // One that comes down to the floor is always caught, however empty the bin is.
  claim if from.y <= stated.bin_floor and at.y > stated.catching_height {
    result == @order.bin_at(at)
  }

  if from.y > hall.bin_floor { return none }
  wanted = try @order.bays[try hall.bay_at(at)]
  if at.y > hall.bin_floor - 0.5 - @fullness(wanted) * hall.bale_size.y { wanted } else { none }
}

// A press has to be clear of its last bale before it can make another.
fn Plant.press_full_bins(edit self) {
  claim every bay: Bay { @is_pressed_unless_busy(bay, old @stock.bales) }
  claim identical(self, Plant { ..old self, stock: @stock })
  claim identical(@stock.scraps, old @stock.scraps) and @stock.delivered == old @stock.delivered

  bins = @order.bins()
  for index, (bay, wanted) in bins {
    invariant every bin in bins[..index] { @is_pressed_unless_busy(bin.0, old @stock.bales) }
    invariant every bale in @stock.bales {
      @stock.bin(bale.wanted) == Mix {}
        or any earlier in old @stock.bales { identical(earlier, bale) }
    }

    if @stock.bin(wanted).total() < bale_grams(wanted) { continue }
    under_way = @stock.bales.map(bale => bale.trip)
    if under_way.any(trip => trip.bay == bay and @time < trip.dropped_at) { continue }
    way: trips.Way = if grading.is_acceptable(@stock.bin(wanted), wanted) { :out } else { :back }
    @stock.press(wanted, trips.plan(bay, way, @time, under_way))
  }
}

fn Plant.unload_bales(edit self) {
  // The bale that's counted and stacked is the very one that its buyer gets.
  claim every wanted: Material {
    (had, count) = ((old @stock.shipped)[Int(wanted)], (old @bales_shipped)[Int(wanted)])
    if @bales_shipped[Int(wanted)] == count {
      @stock.shipped[Int(wanted)] == had
    } else {
      @bales_shipped[Int(wanted)] == count + 1
        and @stack.size > 0
        and @stack[0].wanted == wanted
        and every material: Material {
          @stock.shipped[Int(wanted)].grams(material)
            == had.grams(material) + @stack[0].mix.grams(material)
        }
    }
  }

  // The rest of the stack stays as it was.
  claim if @bales_shipped == old @bales_shipped {
    identical(@stack, old @stack)
  } else {
    1 <= @stack.size <= old @stack.size + 1
      and identical(@stack[1..], (old @stack)[..@stack.size - 1])
  }

  index = @stock.bales.find_where(bale => bale.trip.ends_at() <= @time) else return
  if @stock.bales[index].is_accepted() {
    @bales_shipped[Int(@stock.bales[index].wanted)] += 1
    @stack.insert(0, @stock.bales[index])
    @stack.truncate(stack_height)
  }

  @stock.unload(index)
}

// Whether just `expected` loose scraps are exactly like `probe`. There may be fewer if it's inside
// a bin, which may have caught them.
spec fn Plant.has_loose(self, expected: Int, probe: Scrap) -> Bool {
  found = copies(@stock.scraps, probe)
  found == expected or (found < expected and @order.bin_at(probe.body.at) is not none)
}

spec fn Plant.is_pressed_unless_busy(self, bay: Bay, bales: [Bale]) -> Bool {
  wanted = @order.bays[bay] else return true
  @stock.bin(wanted).total() < bale_grams(wanted)
    or any bale in bales { bale.trip.bay == bay and @time < bale.trip.dropped_at }
}

spec fn Plant.is_set_up_as(self, other: Plant) -> Bool {
  identical(@course, other.course) and identical(@order, other.order)
}
