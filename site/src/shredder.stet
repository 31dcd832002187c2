// What's brought to the plant, and how the shredder cuts it up.
import random { Rng }
import shading { direction, vec2 }
import ./body { Body }
import ./hall
import ./materials { Material, Mix }
import ./scraps { Piece, PieceGrams, Scrap, Shape }
import ./stated
import ./stock { Stock }

pub table Goods  | material: Material | grams: Size {
  letters        | :paper             | 100
  plastic_bottle | :plastic           | 100
  glass_bottle   | :glass             | 280
  tin            | :steel             | 190
  drink_can      | :aluminum          | 55
  foil_tray      | :aluminum          | 30
}

// Goods that are falling toward the rollers. They count as delivered once they get there.
pub data Arrival { goods: Goods, progress: F32 = 0, tilt: F32 }

fn Arrival.has_landed(self) -> Bool { @progress >= 1 }

pub spec fn Goods.grams_of(self, material: Material) -> Int {
  if @material == material { @grams } else { 0 }
}

// The pieces that the rollers make, at their usual weights.
const cuts = [
  Piece { material: :paper, shape: :strip, grams: 3 },
  Piece { material: :paper, shape: :wad, grams: 4 },
  Piece { material: :plastic, shape: :flake, grams: 4 },
  Piece { material: :plastic, shape: :cap, grams: 5 },
  Piece { material: :glass, shape: :shard, grams: 15 },
  Piece { material: :steel, shape: :curl, grams: 9 },
  Piece { material: :aluminum, shape: :curl, grams: 5 },
  Piece { material: :aluminum, shape: :foil, grams: 2 },
]

// The shredder waits while this many scraps are loose, and deliveries wait while it has enough.
const most_scraps = 2200
const enough_grams = 2000
const fall_seconds = 0.8

// `clumping` is the chance that a scrap comes out stuck to a piece of something else. `dropped`
// lists all the goods that have ever been dropped in, for proofs alone.
pub type Shredder {
  goods: List<Goods>,
  clumping: F64,
  rng: Rng,
  due: List<Goods> = [],
  pub readonly arrivals: List<Arrival> = [],
  pub readonly dropped: ProofOnly<List<Goods>> = proof_only([]),
}

// The weight of the goods that have been dropped in, and are no longer falling.
pub spec fn Shredder.swallowed(self, material: Material) -> Int {
  @dropped.sum(goods => goods.grams_of(material))
    - @arrivals.sum(arrival => arrival.goods.grams_of(material))
}

// The weight of the goods that will reach the rollers in the next `seconds`.
pub spec fn Shredder.landing(self, material: Material, seconds: F32) -> Int {
  @arrivals.sum(arrival => arrival.landing(material, seconds))
}

spec fn Arrival.landing(self, material: Material, seconds: F32) -> Int {
  if @progress + seconds / fall_seconds >= 1 { @goods.grams_of(material) } else { 0 }
}

pub fn Shredder.new(take goods: List<Goods>, clumping: F64, seed: Int) -> Shredder {
  claim result.dropped == [] and result.arrivals.is_empty()

  Shredder { goods, clumping, rng: random.new(seed) }
}

// Returns true if it had to wait, because too many scraps are loose.
pub fn Shredder.step(edit self, edit stock: Stock, seconds: F32) -> ignorable Bool {
  claim every material: Material {
    stock.delivered.grams(material)
      == old stock.delivered.grams(material) + old @landing(material, seconds)
  }

  claim every material: Material {
    @swallowed(material) == old @swallowed(material) + old @landing(material, seconds)
  }

  // It adds scraps, and leaves alone those that are already loose.
  claim stock.starts_with(old stock.scraps)

  // Each new scrap has the next motion that's drawn, untouched. None is passed over, so the
  // shredder can't sort by trying again either.
  claim has_the_drawn_bodies(stock.scraps[old stock.scraps.size..])

  // Their time starts now.
  claim every scrap in stock.scraps[old stock.scraps.size..] {
    scrap.loose_steps == 0 and scrap.lap_steps == 0
  }

  // It has waited only if it stops short at the limit with something to cut, and always if it can't
  // begin.
  claim if result {
    stock.hopper.total() > 0 and stated.most_scraps <= stock.scraps.size < old stock.scraps.size + 2
  }

  claim if stock.hopper.total() > 0 and old stock.scraps.size >= stated.most_scraps { result }

  @receive(edit stock, seconds)
  for _ in 0..2 {
    if stock.scraps.size >= most_scraps { return stock.hopper.total() > 0 }
    if @next_scrap(stock.hopper) is some(scrap) { _ = stock.shred(scrap) }
  }

  false
}

spec fn has_the_drawn_bodies(scraps: [Scrap]) -> Bool {
  drawn = random_body.calls
  scraps.size == drawn.size
    and every index, scrap in scraps { identical(drawn[index].result, some(scrap.body)) }
}

fn Shredder.receive(edit self, edit stock: Stock, seconds: F32) {
  claim every material: Material {
    stock.delivered.grams(material)
      == old stock.delivered.grams(material) + old @landing(material, seconds)
  }

  claim every material: Material {
    @swallowed(material) == old @swallowed(material) + old @landing(material, seconds)
  }

  for index, edit arrival in @arrivals {
    invariant every material: Material {
      stock.delivered.grams(material)
        == old stock.delivered.grams(material)
          + (old @arrivals)[..index].sum(earlier => earlier.landing(material, seconds))
    }

    arrival.progress += seconds / fall_seconds
    if arrival.has_landed() {
      stock.deliver(Mix.only(arrival.goods.material, arrival.goods.grams))
    }
  }

  @arrivals.retain(arrival => not arrival.has_landed())
  has_room = @arrivals.all(arrival => arrival.progress > 0.19)
  if has_room and stock.hopper.total() < enough_grams and @next_goods() is some(goods) {
    @arrivals.push(Arrival { goods, tilt: F32(@rng.float() * 2 - 1) })
    @dropped = proof_only(@dropped + [goods])
  }
}

// Goods are dealt like cards, so that no bin waits long for its material.
fn Shredder.next_goods(edit self) -> Goods? {
  if @due.is_empty() {
    @due = @goods
    @rng.shuffle(edit @due)
  }

  @due.pop()
}

fn Shredder.next_scrap(edit self, hopper: Mix) -> Scrap? {
  // How a scrap sets off is chosen without a look at it, so the shredder sorts nothing itself.
  claim if result is some(scrap) {
    any random_body(_) returned body { identical(body, scrap.body) }
  }

  claim random_body.calls.size == (if result is none { 0 } else { 1 })

  // The hopper has all of it, so the stock never turns it away.
  claim if result is some(scrap) { hopper.holds(scrap.mix()) }

  piece = try @next_piece(hopper)
  other = if @rng.chance(@clumping) { @next_piece(hopper) } else { none }
  stuck = if other?.material == piece.material { none } else { other }
  Scrap { piece, stuck, body: random_body(edit @rng) }
}

// The more there is of a material in the hopper, the likelier it is to be cut next.
fn Shredder.next_piece(edit self, hopper: Mix) -> Piece? {
  cut = cuts[try @rng.weighted(cuts.map(cut => pieces_left(hopper, cut.material)))]
  grams = min(@rng.between(cut.grams * 2 / 3, cut.grams * 4 / 3), hopper.grams(cut.material))
  Piece { ..cut, grams: try PieceGrams.of(grams) }
}

// About how many of each of its cuts a material in the hopper will make.
fn pieces_left(hopper: Mix, material: Material) -> F64 {
  F64(hopper.grams(material))
    / F64(cuts.sum(cut => if cut.material == material { cut.grams } else { 0 }))
}

// It's given nothing but chance, so it can't tell what's being cut.
fn random_body(edit rng: Rng) -> Body {
  (across, heap) = rng.float32_pair()
  (turn, tumble) = rng.float32_pair()
  Body {
    at: hall.shredder + vec2(across * 3 - 1.5, 1),
    velocity: vec2(across * 14 - 3, 6 + heap * 8),
    angle: turn * 6,
    spin: (tumble - 0.5) * 16,
    perch: 0.4 + heap * heap * 1.8,
  }
}
