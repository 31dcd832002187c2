// The jobs that a visitor can take on. A shift is done once each of its bins has shipped a bale.
import shading { vec2 }
import ./layout { Kit, Layout }
import ./machines { Kind, Machine }
import ./orders { Order }
import ./shredder { Goods }

// Every visit, and every trial, begins with the same deliveries.
pub const page_seed = 5

pub table Shift | title: Str {
  open_day      | "Open day"
  letters       | "Letters"
  tins          | "Tins"
  foil          | "Foil"
  clumps        | "Clumps"
  rush_hour     | "Rush hour"
}

// `solution` is one arrangement of the kit that does the job.
pub data Job { brief: Text, order: Order, kit: Kit, solution: List<Machine> }

pub fn Shift.job(self) -> Job {
  match self {
    :open_day => open_day
    :letters => letters
    :tins => tins
    :foil => foil
    :clumps => clumps
    :rush_hour => rush_hour
  }
}

// The open day is for playing, so it begins with its machines up. The others begin bare.
pub fn Shift.first_layout(self) -> Layout {
  Layout(@job().kit, if self == :open_day { @job().solution } else { [] })
}

pub fn Shift.gives_stars(self) -> Bool { self != :open_day }

pub fn Shift.next(self) -> Shift? { Shift.all.get(Int(self) + 1) }

const open_day = Job {
  brief: "The line is running. Move anything, and see where the streams go.",
  order: Order {
    goods: Goods.all,
    clumping: 0.05,
    bays: [:paper, :plastic, :glass, :steel, :aluminum],
  },
  kit: Kind.all.flat_map(kind => [kind; 4]),
  solution: [
    Machine { kind: :rotor, at: vec2(77, 22), degrees: -19, power: 53 },
    Machine { kind: :magnet, at: vec2(100, 36), degrees: -161, power: 99 },
    Machine { kind: :jet, at: vec2(109, 46), degrees: -161, power: 99 },
    Machine { kind: :jet, at: vec2(82, 38), degrees: 153, power: 95 },
    Machine { kind: :divider, at: vec2(69, 35), degrees: 130, power: 26 },
  ],
}

const letters = Job {
  brief: "Paper catches the air, and glass hardly feels it.",
  order: Order {
    goods: [:letters, :glass_bottle],
    clumping: 0.0,
    bays: [none, none, :glass, :paper, none],
  },
  kit: [:jet, :jet, :divider],
  solution: [Machine { kind: :jet, at: vec2(64, 32), degrees: -13, power: 80 }],
}

const tins = Job {
  brief: "Steel and glass fall alike, but only one of them follows a magnet.",
  order: Order {
    goods: [:tin, :glass_bottle],
    clumping: 0.0,
    bays: [none, :steel, :glass, none, none],
  },
  kit: [:magnet, :magnet, :divider],
  solution: [Machine { kind: :magnet, at: vec2(68, 40), degrees: -63, power: 45 }],
}

const foil = Job {
  brief: "Foil blows about like paper, but it conducts like the cans.",
  order: Order {
    goods: [:letters, :foil_tray, :drink_can, :glass_bottle],
    clumping: 0.0,
    bays: [none, :paper, :glass, :aluminum, none],
  },
  kit: [:jet, :jet, :rotor, :rotor, :divider, :divider],
  solution: [
    Machine { kind: :rotor, at: vec2(86, 34), degrees: 8, power: 20 },
    Machine { kind: :jet, at: vec2(98, 34), degrees: 136, power: 99 },
  ],
}

const clumps = Job {
  brief: "These scraps are stuck together until they hit something hard.",
  order: Order {
    goods: [:letters, :plastic_bottle, :tin],
    clumping: 0.6,
    bays: [none, :steel, :plastic, :paper, none],
  },
  kit: [:jet, :jet, :magnet, :magnet, :divider, :divider, :divider],
  solution: [
    Machine { kind: :divider, at: vec2(75, 25), degrees: 108, power: 31 },
    Machine { kind: :magnet, at: vec2(69, 36), degrees: -48, power: 46 },
    Machine { kind: :jet, at: vec2(61, 53), degrees: -22, power: 100 },
  ],
}

const rush_hour = Job {
  brief: "It's everything at once, and someone has moved the bins.",
  order: Order {
    goods: Goods.all,
    clumping: 0.15,
    bays: [:steel, :glass, :plastic, :paper, :aluminum],
  },
  kit: Kind.all.flat_map(kind => [kind; 3]),
  solution: [
    Machine { kind: :divider, at: vec2(77, 24), degrees: 92, power: 31 },
    Machine { kind: :rotor, at: vec2(88, 33), degrees: 12, power: 69 },
    Machine { kind: :magnet, at: vec2(67, 34), degrees: 59, power: 70 },
    Machine { kind: :jet, at: vec2(60, 55), degrees: -45, power: 95 },
    Machine { kind: :jet, at: vec2(74, 45), degrees: 2, power: 68 },
  ],
}
