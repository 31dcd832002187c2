// What a step has to make of the loose scraps. None of this runs: it's for the plant's claims. It
// repeats what the code does on purpose, so that a slip in one can't change the other.
import ./flight { Course }
import ./orders { Order }
import ./scraps { Scrap }
import ./shredder { Shredder }
import ./stated
import ./stock { Stock }

// The stock once its scraps have aged, those whose time is up have been freed, and the shredder has
// had its turn. A claim can't make calls that edit, so this makes them on copies.
pub fn stock_before_flight(take shredder: Shredder, take stock: Stock) -> Stock {
  var (cutter, waste) = (shredder, stock)
  waste.age_scraps()
  waste.free(stated.most_loose_steps)
  cutter.step(edit waste, F32(stated.step_seconds))
  waste
}

// What a scrap becomes, if no bin catches it. The course is given its body and its properties, and
// nothing else. It comes apart at a blow that's fast enough, if it can, and at no other time.
// Entering the lift begins a new lap, and breaking doesn't.
pub spec fn outcome(course: Course, scrap: Scrap) -> [Scrap] {
  claim 1 <= result.size <= 2
  claim identical(result[result.size - 1].body.at, result[0].body.at)

  (body, blow) = course.flown(scrap.body, scrap.properties(), F32(stated.step_seconds))
  enters_lift = scrap.body.at.x >= stated.left_wall and body.at.x < stated.left_wall
  moved = Scrap { ..scrap, body, lap_steps: if enters_lift { 0 } else { scrap.lap_steps } }
  if blow > stated.breaking_speed and scrap.fragments() is some((first, second)) {
    [
      Scrap { ..moved, piece: first, stuck: none },
      Scrap { ..moved, piece: second, stuck: none, body: body.flung(), is_followed: false },
    ]
  } else {
    [moved]
  }
}

// The most that can be left of it, since one that comes down to a bin's floor has to be caught.
pub spec fn left_loose(order: Order, course: Course, scrap: Scrap) -> [Scrap] {
  at = outcome(course, scrap)[0].body.at
  if scrap.body.at.y <= stated.bin_floor
      and at.y > stated.catching_height
      and order.bin_at(at) is not none {
    []
  } else {
    outcome(course, scrap)
  }
}

// No arrangement of machines can tell two scraps apart if they move alike and have the same
// properties, whatever they're made of.
pub proof fn machines_are_blind(course: Course, one: Scrap, other: Scrap) {
  claim if identical(one.body, other.body) and identical(one.properties(), other.properties()) {
    identical(outcome(course, one)[0].body, outcome(course, other)[0].body)
  }
}

// A step reorders the scraps, so claims compare two lists by counting the copies of every possible
// scrap in each.
pub spec fn copies(scraps: [Scrap], probe: Scrap) -> Int {
  scraps.count(scrap => identical(scrap, probe))
}

pub spec fn copies_after(order: Order, course: Course, scraps: [Scrap], probe: Scrap) -> Int {
  scraps.sum(scrap => copies(left_loose(order, course, scrap), probe))
}
